import system { FakeDisk }

with Fs, Disk, FileInfo, FileControl = FakeDisk.new()

fn key(number: Int) -> Key { Key { space: 1, text: "t", number } }

// Only even numbers have entries, so that there's a gap between any two. Some are removals.
fn entry(number: Int) -> Entry? {
  if number % 2 != 0 { return none }
  Entry { key: key(number), value: if number % 10 == 0 { none } else { copy "v{number}".bytes } }
}

fn folder() -> io.Folder { io.Folder.open_or_create("d") }

fn write_numbers(count: Int) -> Reference {
  var left = Deque<Entry>()
  for number in 0..count {
    if entry(number) is some(made) { left.push_back(made) }
  }

  write(folder(), 7, () => left.pop_front())
}

fn open_and_get(reference: Reference, number: Int) -> Entry? {
  open(folder(), reference).get(key(number))
}

test "a segment has the entries that were written, and no others" {
  count = each(0, 1, 1000)
  segment = open(folder(), write_numbers(count))
  for number in -1..=count {
    expect segment.get(key(number)) == if 0 <= number < count { entry(number) } else { none }
  }

  expect count < 1000 or segment.blocks.size > 2
}

test "a change to any byte is reported" {
  reference = write_numbers(6)
  saved = io.read("d/000007.segment")
  for position in 0..saved.size {
    var changed = copy saved
    changed[position] ^= 1
    io.save("d/000007.segment", changed)
    expect open_and_get(reference, 2) fails Damaged { .. }
  }
}

test "a file that's cut short or missing is reported" {
  reference = write_numbers(6)
  io.save("d/000007.segment", io.read("d/000007.segment")[..10])
  expect open(folder(), reference) fails Damaged { file: "d/000007.segment" }

  io.remove("d/000007.segment")
  expect open(folder(), reference) fails Damaged { file: "d/000007.segment" }
}
