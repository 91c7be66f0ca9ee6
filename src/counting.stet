// Counts a search's orders by value, without keeping them.

pub data Count { value: Text, count: Int }

pub type Tally { pub readonly counts: Map<Text, Int> = Map() }

pub fn Tally.new() -> Tally { Tally {} }

pub fn Tally.add(edit self, value: Str) {
  claim every other: Text {
    @counts.get(other)
      == if other == value {
        some(((old @counts).get(other) else 0) + 1)
      } else {
        (old @counts).get(other)
      }
  }

  @counts.get_or_insert(value, 0) += 1
}

// The largest count comes first, and ties go by the values' bytes.
pub fn Tally.ranked(self) -> List<Count> {
  claim result.size == @counts.size
    and every entry in result { @counts.get(entry.value) == entry.count }
  claim every at in 1..result.size {
    (earlier, later) = (result[at - 1], result[at])
    earlier.count > later.count or (earlier.count == later.count and earlier.value < later.value)
  }

  var ranked = @counts.map((value, count) => Count { value, count })
  ranked.sort_by(entry => (-entry.count, entry.value[..]))
  ranked
}

test "the largest count comes first, and ties go by UTF-8 bytes" {
  var tally = Tally.new()
  for value in ["\u{10000}", "b", "z", "\u{ffff}", "", "z", "B", "é"] { tally.add(value) }
  expect tally.ranked().map(entry => entry.value)
    == ["z", "", "B", "b", "é", "\u{ffff}", "\u{10000}"]
  expect tally.ranked().map(entry => entry.count) == [2, 1, 1, 1, 1, 1, 1]
}
