import system { FakeDisk }

with Fs, Disk, FileInfo, FileControl = FakeDisk.new()

// Makes a store that has just this record, with good checksums.
fn store_with(key: Key, value: [u8]) -> View {
  store.create("d")
  var writer = store.open_writer("d")
  writer.change((edit transaction) => transaction.put(key, value))
  store.open("d")
}

test "a record that can't be decoded isn't taken for a missing one" {
  view = store_with(order_key(1), "?")
  expect order(view, 1) fails UnknownRecord {}
  expect all_orders(view).list() fails UnknownRecord {}
  expect orders_after(view, 0, 9) fails UnknownRecord {}
  expect indexes(store_with(progress_key(Fields(:note)), "?")) fails UnknownRecord {}
  expect logged(
    store_with(side_log_key(Fields(:note), 1), "?"),
    Fields(:note),
    1,
  ) fails UnknownRecord {}
}

test "a key that this version wouldn't write is refused" {
  saved = bytes.encode(Order { id: 1 })
  under_other_id = store_with(order_key(2), saved)
  expect all_orders(under_other_id).list() fails UnknownRecord {}

  with_text = store_with(Key { ..order_key(1), text: "x" }, saved)
  expect orders_after(with_text, 0, 9) fails UnknownRecord {}

  for key in [
    Key { ..progress_key(Fields(:note)), text: "x" },
    Key { space: progress_space, number: 5 },
  ] {
    io.remove_tree("d")
    expect indexes(store_with(key, bytes.encode(Progress.ready))) fails UnknownRecord {}
  }

  with_no_id = store_with(entry_key(Fields(:note), "x", 0), [])
  expect all_entries(with_no_id, Fields(:note)).list() fails UnknownRecord {}
}
