// Counts a search's orders by value, without keeping them.

pub data Count { value: Text, count: Int }

pub type Tally { pub readonly counts: Map<Text, Int> = Map() }

pub fn Tally.new() -> Tally { Tally {} }

pub fn Tally.add(edit self, value: Str) { @counts.increment(value) }

// The largest count comes first, and ties go by the values' bytes.
pub fn Tally.ranked(self) -> List<Count> {
  var ranked = @counts.map((value, count) => Count { value, count })
  ranked.sort_by(entry => (-entry.count, entry.value[..]))
  ranked
}

test "the largest count comes first, and ties go by UTF-8 bytes" {
  var tally = Tally.new()
  for value in ["\u{10000}", "b", "z", "\u{ffff}", "", "z", "B", "é"] { tally.add(value) }
  expect tally.ranked().map(entry => entry.value)
    == ["z", "", "B", "b", "é", "\u{ffff}", "\u{10000}"]
  expect tally.ranked().map(entry => entry.count) == [2, 1, 1, 1, 1, 1, 1]
}
