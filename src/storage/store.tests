import file_details
import system { FakeDisk }
import tasks

with Fs, Disk, FileInfo, FileControl = FakeDisk.new()

pub fn key(number: Int) -> Key { Key { space: 1, number } }

fn new_writer() -> Writer {
  create("d")
  open_writer("d")
}

pub data Abandoned {}

test "a change is seen by later views, and not by earlier ones" {
  var writer = new_writer()
  earlier = open("d")
  writer.change((edit transaction) => transaction.put(key(1), [7]))
  expect open("d").get(key(1)) == [7] and earlier.get(key(1)) is none

  writer.change((edit transaction) => transaction.remove(key(1)))
  expect open("d").get(key(1)) is none
}

test "a change that fails leaves nothing, even after the next one" {
  var writer = new_writer()
  expect writer.change((edit transaction) => {
    transaction.put(key(1), [7])
    if transaction.view.get(key(1)) == [7] { fail Abandoned {} }
  }) fails Abandoned {}

  writer.change((edit transaction) => transaction.put(key(2), [8]))
  expect open("d").get(key(1)) is none
}

test "making a store again keeps what it has" {
  expect open("d") fails NoStore { folder: "d" }
  var writer = new_writer()
  writer.change((edit transaction) => transaction.put(key(1), [7]))
  create("d")
  expect open("d").get(key(1)) == [7]
}

test "a damaged head is reported, and never replaced" {
  create("d")
  io.save("d/head", each("", "not a head"))
  expect open("d") fails Damaged { file: "d/head" }
  expect create("d") fails Damaged { file: "d/head" }
}

test "writers at the same time lose none of each other's changes" {
  create("d")
  _ = simulate(only: [], () => tasks.map_index(3, _ => {
    var writer = open_writer("d")
    for _ in 0..2 {
      writer.change((edit transaction) => {
        before = transaction.view.get(key(1)) else []
        _ = tasks.sleep(1ms)
        transaction.put(key(1), before + [1])
      })
    }
  }))

  expect open("d").get(key(1))?.size == 6
}

test "a writer that makes change after change doesn't keep another out" {
  create("d")
  (_, turns_before) = simulate(
    only: [],
    () => tasks.all(
      () => {
        var busy = open_writer("d")
        for turn in 1..=20 {
          busy.change((edit transaction) => {
            _ = tasks.sleep(1s)
            transaction.put(key(1), [u8(turn)])
          })
        }
      },
      () => {
        // This arrives in the middle of the third turn, and so is next.
        while open("d").get(key(1)) != [2] { _ = tasks.sleep(10ms) }
        _ = tasks.sleep(500ms)
        var waiting = open_writer("d")
        waiting.change((edit transaction) => transaction.view.get(key(1)))
      },
    ),
  )

  expect turns_before == [3]
}

test "nine writers that never pause all get their turns in time" {
  set_time_limit(120s)
  create("d")

  // They keep this up for far longer than any of them will wait.
  until = Clock.monotonic() + 2m
  turns = tasks.map_index(9, _ => {
    var writer = open_writer("d"), taken = 0
    while Clock.monotonic() < until {
      _ = writer.change((edit _transaction) => tasks.sleep(250ms))
      taken += 1
    }

    taken
  })

  // An even share is 53.
  expect turns.all(taken => taken >= 25)
}

fn segment_names() -> List<Text> {
  io.list_names("d").filter(name => name.ends_with(".segment"))
}

pub fn read_range(view: View, first: Int, until: Int) -> List<(Int, List<u8>)> {
  var found = List<(Int, List<u8>)>(), cursor = view.range(key(first), key(until))
  while cursor.next() is some((found_key, value)) { found.push((found_key.number, value)) }
  found
}

type Number = Int where 0 <= it < 8

// A long value fills a block by itself.
data Write { number: Number, byte: u8?, is_long: Bool }

test "the store agrees with a plain map" (
  changes: List<List<Write>>,
  first: Number,
  until: Number,
) {
  create("d")
  var writers: List<Writer> = [open_writer("d", head_bytes: 0), open_writer("d", head_bytes: 60)]
  var model = Map<Int, List<u8>>()
  for turn, writes in changes {
    writers[turn % 2].change(
      (edit transaction) => for write in writes {
        if write.byte is some(byte) {
          model[write.number] = List.filled(if write.is_long { 5000 } else { 1 }, byte)
          transaction.put(key(write.number), model[write.number])
        } else {
          model.swap_remove(write.number)
          transaction.remove(key(write.number))
        }
      }
    )

    view = open("d")
    for number in 0..8 { expect view.get(key(number)) == model.get(number) }
    expected = model.filter((number, _) => first <= number < until).into_list().sorted()
    expect read_range(view, first, until) == expected

    var cursor = view.range(key(0), key(until))
    cursor.skip_to(key(first))
    expect cursor.next().map(((found, value)) => (found.number, value)) == expected.first()
  }
}

// These are in order, and differ in each part of a key.
const varied_keys: List<Key> = [
  Key { space: 0, text: "B", number: Int.max_value() },
  Key { space: 1, number: Int.min_value() },
  Key { space: 1 },
  Key { space: 1, text: "A", number: 2 },
  Key { space: 1, text: "A", number: 10 },
  Key { space: 1, text: "A\u{0}", number: 1 },
  Key { space: 1, text: "é" },
  Key { space: 2 },
]

// A use of a cursor, which skips to a key or else takes the next.
data Read { skip_to: Number? }

// A turn clears the space of each key in `clears`, after the write at the same position.
data Turn {
  writes: List<Write>,
  clears: List<Number?>,
  first: Number,
  until: Number,
  reads: List<Read>,
}

// `model` has the value for each of `varied_keys`.
fn expect_reads(view: View, model: [List<u8>?], turn: Turn) {
  for position, varied in varied_keys { expect view.get(varied) == model[position] }

  var cursor = view.range(varied_keys[turn.first], varied_keys[turn.until])
  var position = Int(turn.first)
  for use in turn.reads + List.filled(9, Read { skip_to: none }) {
    if use.skip_to is some(target) {
      cursor.skip_to(varied_keys[target])
      position = max(position, target)
      continue
    }

    while position < turn.until and model[position] is none { position += 1 }
    expected = if position < turn.until {
      model[position].map(value => (varied_keys[position], copy value))
    } else {
      none
    }

    expect cursor.next() == expected
    position += 1
  }
}

// No read of `varied_keys` meets the damage, and after the clearing only a freeing would merge it.
fn save_damaged_block(edit writer: Writer) {
  writer.change((edit transaction) => transaction.put(Key { space: 3 }, List.filled(100, u8(0))))
  writer.change((edit transaction) => transaction.clear(4))
  var saved = io.read("d/000001.segment")
  saved[50] ^= 1
  io.save("d/000001.segment", saved)
}

// The engine's proofs rest on this, as model.stet's `reads_agree`.
test "lookups and cursors agree with a plain list, during a change and after it" (
  turns: List<Turn>,
) {
  // Segments only pile up while nothing is cleared, or what's cleared can't be freed.
  (can_clear, can_free) = each((false, true), (true, true), (true, false))
  create("d")
  var writer = open_writer("d", head_bytes: 40), model = List<List<u8>?>()
  if not can_free { save_damaged_block(edit writer) }
  model.grow_to(varied_keys.size, none)
  for turn in turns {
    writer.change((edit transaction) => {
      for at, write in turn.writes {
        // The longest values make blocks whose fronts are kept.
        sizes = if write.is_long { [5000, 40_000, 5000] } else { [0, 1, 2] }
        model[write.number] = write.byte.map(byte => List.filled(sizes[byte % 3], byte))
        match model[write.number] {
          some(value) => transaction.put(varied_keys[write.number], value)
          none => transaction.remove(varied_keys[write.number])
        }

        if can_clear and turn.clears.get(at) is some(some(number)) {
          space = varied_keys[number].space
          transaction.clear(space)
          for position, varied in varied_keys {
            if varied.space == space { model[position] = none }
          }
        }
      }

      expect_reads(transaction.view, model, turn)
    })

    expect_reads(open("d"), model, turn)
  }
}

test "segments stay few, and a view outlives the ones that are merged away" {
  create("d")
  var writer = open_writer("d", head_bytes: 0)
  writer.change((edit transaction) => transaction.put(key(0), [0]))
  earlier = open("d")
  for number in 1..200 {
    writer.change((edit transaction) => transaction.put(key(number), [1]))
    expect segment_names().size <= 8
  }

  expect not segment_names().has("000001.segment")
  expect read_range(earlier, 0, 200) == [(0, [0])]
  expect read_range(open("d"), 0, 200).size == 200
}

test "a store that has lost a file isn't taken for an empty one" {
  create("d")
  var writer = open_writer("d", head_bytes: 0)
  writer.change((edit transaction) => transaction.put(key(0), [0]))
  io.remove("d/000001.segment")
  expect open("d") fails Damaged { file: "d/000001.segment" }

  io.save("d/000001.segment", "")
  io.remove("d/head")
  expect create("d") fails Damaged { file: "d/head" }
}

test "what a killed writer left is removed with the next segment, and other files stay" {
  create("d")
  _ = file_changes.create_temp("d")
  io.save("d/000009.segment", "written, but never listed in a head")
  io.save("d/notes.txt", "someone else's")

  var writer = open_writer("d", head_bytes: 0)
  writer.change((edit transaction) => transaction.put(key(0), [0]))
  expect io.list_names("d")
    == ["000001.segment", "head", "notes.txt", "queue.lock", "store.marker", "writer.lock"]
}

// Makes a store whose one segment has `byte` under the key 0.
fn store_with_segment(folder: Path, byte: u8) -> Writer {
  create(folder)
  var writer = open_writer(folder, head_bytes: 0)
  writer.change((edit transaction) => transaction.put(key(0), [byte]))
  writer
}

test "a change stays in its own store, though another takes the folder's name meanwhile" {
  var writer = store_with_segment("d", 1)
  _ = store_with_segment("backup", 2)
  writer.change((edit transaction) => {
    io.rename("d", "moved")
    io.rename("backup", "d")
    transaction.put(key(1), [7])
  })

  expect read_range(open("d"), 0, 9) == [(0, [2])]
  expect read_range(open("moved"), 0, 9) == [(0, [1]), (1, [7])]
}

test "a writer makes no more changes once its folder has been moved or replaced" {
  var writer = store_with_segment("d", 1)
  io.rename("d", "moved")
  if each(false, true) { create("d") }
  expect writer.change((edit transaction) => transaction.put(key(1), [7])) fails Moved {
    folder: "d",
  }

  expect read_range(open("moved"), 0, 9) == [(0, [1])]
}

test "writers still take turns if the lock files are removed during a change" {
  var slow = new_writer()
  _ = tasks.all(
    () => slow.change((edit transaction) => {
      _ = tasks.sleep(2s)
      transaction.put(key(1), [1])
    }),
    () => {
      _ = tasks.sleep(1s)
      for name in ["queue.lock", "writer.lock"] { io.remove("d/{name}") }
      var other = open_writer("d")
      other.change((edit transaction) => transaction.put(key(2), [2]))
    },
  )

  expect read_range(open("d"), 0, 9) == [(1, [1]), (2, [2])]
}

test "every file has the store's own mode and group, whoever makes it" {
  mode = each(0o600, 0o640, 0o660, 0o666)
  create("d")
  file_details.chown("d/head", none, 7)
  file_details.chmod("d/head", mode)
  for name in ["queue.lock", "store.marker", "writer.lock"] { io.remove("d/{name}") }
  if each(false, true) {
    io.save_private("d/000001.segment", "left by a killed writer")
  }

  Fs.default_umask = each(0o000, 0o022, 0o077)
  var writer = open_writer("d", head_bytes: 0)
  for number in 0..3 {
    writer.change((edit transaction) => transaction.put(key(number), [1]))
    for name in io.list_names("d") {
      made = file_details.metadata("d/{name}", follow: false)
      expect (name, made?.mode, made?.group) == (name, mode, 7)
    }
  }
}

// Makes a store whose one segment has 300 keys in each of the spaces 1 to 4, over many blocks.
pub fn four_spaces() -> Writer {
  create("d")
  var writer = open_writer("d", head_bytes: 100)
  writer.change(
    (edit transaction) => for space in 1..=4 {
      for number in 0..300 {
        transaction.put(Key { space, number }, List.filled(100, u8(0)))
      }
    }
  )

  writer
}

// Returns how many keys a cursor finds in each of the spaces 1 to 4.
pub fn space_sizes() -> List<Int> {
  view = open("d")
  var sizes: List<Int> = [0, 0, 0, 0], cursor = view.range(entries.least_key, Key { space: 5 })
  while cursor.next() is some((found, _)) { sizes[found.space - 1] += 1 }
  sizes
}

fn segment_bytes() -> Int { segment_names().sum(name => io.read("d/{name}").size) }

test "a clearing writes no segment, and the next segment frees what was cleared" {
  var writer = four_spaces()
  before = segment_bytes()
  earlier = open("d")
  writer.change((edit transaction) => {
    for space in [2, 3] { transaction.clear(space) }
    transaction.put(Key { space: 2, number: 7 }, List.filled(200, u8(1)))
  })

  writer.change((edit transaction) => transaction.clear(3))  // Nor does a second one.
  create("d")
  expect segment_names() == ["000001.segment"] and space_sizes() == [300, 1, 0, 300]

  writer.change((edit transaction) => transaction.remove(key(0)))
  expect segment_names() == ["000003.segment"] and space_sizes() == [299, 1, 0, 300]
  expect segment_bytes() < before * 51 / 100 and earlier.get(Key { space: 3 }) is not none

  // Only that one segment has to take in all the others.
  writer.change((edit transaction) => transaction.put(Key { space: 3 }, List.filled(200, u8(1))))
  expect segment_names().size == 2 and space_sizes() == [299, 1, 1, 300]
}

test "reads pass over a cleared space, and don't go through it" {
  var writer = four_spaces()
  var saved = io.read("d/000001.segment")
  saved[saved.size * 3 / 8] ^= 1
  io.save("d/000001.segment", saved)
  expect space_sizes() fails Damaged { .. }

  writer.change((edit transaction) => transaction.clear(2))
  expect space_sizes() == [300, 0, 300, 300]
}

test "each clearing that's saved is counted for good, and one that fails changes nothing" {
  var writer = four_spaces()
  expect writer.change((edit transaction) => {
    transaction.clear(1)
    if transaction.view.get(key(1)) is none { fail Abandoned {} }
  }) fails Abandoned {}

  for times in 1..=3 {
    writer.change((edit transaction) => transaction.clear(2))
    writer.change((edit transaction) => transaction.put(key(0), List.filled(40 * times, u8(1))))
    expect [1, 2].map(space => open("d").count_clearings(space)) == [0, times]
  }

  expect space_sizes() == [300, 0, 300, 300]
}

test "no read meets damage that the check of the files passes, wherever it is" {
  var writer = four_spaces()
  writer.change((edit transaction) => for space in [2, 3] { transaction.clear(space) })
  saved = io.read("d/000001.segment")
  var passed = 0
  for position in 0..saved.size by 3000 {
    var changed = copy saved
    changed[position] ^= 1
    io.save("d/000001.segment", changed)
    open("d").check_files() catch Damaged { file: "d/000001.segment" } { continue }

    passed += 1
    view = open("d")
    for space in 1..=4 {
      for number in 0..300 by 20 {
        first = Key { space, number }
        var cursor = view.range(first, Key { space: 5 })
        expect cursor.next()?.0 == if space is 2 | 3 { Key { space: 4 } } else { first }
      }
    }

    expect space_sizes() == [300, 0, 0, 300]
  }

  expect passed > 10  // Damage to what was cleared does no harm.
}

test "the check of the files finds damage in any segment" {
  create("d")
  var writer = open_writer("d", head_bytes: 0)
  for number, size in [9000, 3000, 1000] {
    writer.change((edit transaction) => transaction.put(key(number), List.filled(size, u8(0))))
  }

  path: Path = "d/{segment_names()[each(0..3)]}"
  var saved = io.read(path)
  saved[500] ^= 1
  io.save(path, saved)
  view = open("d")
  expect view.check_files() fails Damaged { file: path.display() }
}

test "after a clearing, a change that fits on the disk is saved, however little room is left over" {
  room = each(200..=600)
  create("d")
  var writer = open_writer("d", head_bytes: 0)
  writer.change((edit transaction) => {
    for space in [1, 2] { transaction.put(Key { space }, List.filled(250, u8(1))) }
  })

  writer.change((edit transaction) => transaction.clear(2))
  Fs.free_bytes = room
  writer.change((edit transaction) => transaction.put(key(1), [7]))
  expect open("d").get(key(1)) == [7] and open("d").get(Key { space: 2 }) is none
  expect Fs.free_bytes >= room - 200  // A failed try leaves nothing behind.
  expect room < 600 or segment_bytes() < 400
}

test "what a killed freeing left is removed before the next change needs the room" {
  var writer = four_spaces()
  writer.change((edit transaction) => transaction.clear(2))
  Fs.max_file_size = 1000
  writer.change((edit transaction) => transaction.put(key(0), List.filled(200, u8(1))))

  left: Text = if each(false, true) { "000003.segment" } else { file_changes.create_temp("d").0 }
  Fs.files["d/{left}"] = List.filled(900, u8(0))
  Fs.free_bytes = 0
  writer.change((edit transaction) => transaction.put(key(1), [7]))
  expect open("d").get(key(1)) == [7] and not io.exists("d/{left}")
}

test "a space that's cleared again while it's unfreed shows nothing of the segments in between" {
  var writer = four_spaces()
  Fs.max_file_size = 10_000
  for size in [3000, 1000] {
    writer.change((edit transaction) => transaction.clear(2))
    writer.change((edit transaction) => {
      transaction.put(Key { space: 2, number: size }, List.filled(size, u8(1)))
    })
  }

  expect segment_names().size == 3 and space_sizes() == [300, 1, 300, 300]
  expect open("d").get(Key { space: 2, number: 3000 }) is none
}

fn bytes_read() -> Int {
  Disk.read_at.calls.sum(call => if call.result is :ok(size) { size } else { 0 })
}

test "reads of other keys go through a long entry once at most, wherever it is" {
  long_size = 100_000
  is_key_long = each(false, true)
  long_key = Key { space: each(0..5), text: "x".repeat(if is_key_long { long_size } else { 1 }) }
  short_keys = each(0..3)  // This many are in each space, and come before any long one.

  create("d")
  var writer = open_writer("d", head_bytes: 100)
  writer.change((edit transaction) => {
    transaction.put(long_key, List.filled(if is_key_long { 1 } else { long_size }, u8(1)))
    for space in 1..4 {
      for number in 0..short_keys { transaction.put(Key { space, number }, [7]) }
    }
  })

  _ = writer.latest()
  before = bytes_read()
  for space in 0..5 {
    for number in 0..3 {
      is_there = 1 <= space < 4 and number < short_keys
      writer.change((edit transaction) => {
        expect (transaction.view.get(Key { space, number }) == [7]) == is_there
        var cursor = transaction.view.range(Key { space, number }, Key { space, number: 3 })
        expect (cursor.next() is not none) == is_there
        while cursor.next() is not none {}
      })
    }
  }

  expect bytes_read() - before < long_size * 3 / 2
  expect writer.latest().get(long_key) is not none
}
