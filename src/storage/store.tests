import system { FakeDisk }
import tasks

with Fs, Disk, FileInfo, FileControl = FakeDisk.new()

fn key(number: Int) -> Key { Key { space: 1, number } }

fn new_writer() -> Writer {
  create("d")
  open_writer("d")
}

data Abandoned {}

test "a change is seen by later views, and not by earlier ones" {
  var writer = new_writer()
  earlier = open("d")
  writer.change((edit transaction) => transaction.put(key(1), [7]))
  expect open("d").get(key(1)) == [7] and earlier.get(key(1)) is none

  writer.change((edit transaction) => transaction.remove(key(1)))
  expect open("d").get(key(1)) is none
}

test "a change that fails leaves nothing, even after the next one" {
  var writer = new_writer()
  expect writer.change((edit transaction) => {
    transaction.put(key(1), [7])
    if transaction.view.get(key(1)) == [7] { fail Abandoned {} }
  }) fails Abandoned {}

  writer.change((edit transaction) => transaction.put(key(2), [8]))
  expect open("d").get(key(1)) is none
}

test "making a store again keeps what it has" {
  expect open("d") fails NoStore { folder: "d" }
  var writer = new_writer()
  writer.change((edit transaction) => transaction.put(key(1), [7]))
  create("d")
  expect open("d").get(key(1)) == [7]
}

test "a damaged head is reported, and never replaced" {
  create("d")
  io.save("d/head", each("", "not a head"))
  expect open("d") fails Damaged { file: "d/head" }
  expect create("d") fails Damaged { file: "d/head" }
}

test "writers at the same time lose none of each other's changes" {
  create("d")
  _ = simulate(only: [], () => tasks.map_index(3, _ => {
    var writer = open_writer("d")
    for _ in 0..2 {
      writer.change((edit transaction) => {
        before = transaction.view.get(key(1)) else []
        _ = tasks.sleep(1ms)
        transaction.put(key(1), before + [1])
      })
    }
  }))

  expect open("d").get(key(1))?.size == 6
}
