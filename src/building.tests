import system { FakeDisk }
import ./build_rules { Move }
import ./dropping
import ./editing
import ./fixtures { step_once, tamper, tamperings }
import ./orders { Deletion, Edit, Order, Update }
import ./storage/store

with Fs, Disk, FileInfo, FileControl = FakeDisk.new()

const on_defect = Fields(:defect)

// A small head makes a few orders enough to reach the segments.
fn restart() -> Writer { store.open_writer("d", head_bytes: 150) }

fn make(edit writer: Writer, edits: [Edit]) {
  expect editing.save(edit writer, edits).refusal is none
}

fn add(id: OrderId, defect: Str) -> Edit { :add(Order { id, defect }) }

fn update(id: OrderId, defect: Str) -> Edit {
  :update(Update { id, tram: none, defect, status: none, mechanic: none, note: none })
}

fn delete(id: OrderId) -> Edit { :delete(Deletion { id }) }

// Makes a store whose orders all have the defect A.
fn with_orders(ids: [OrderId]) -> Writer {
  store.create("d")
  var writer = restart()
  make(edit writer, ids.map(id => add(id, "A")))
  writer
}

fn entries() -> List<(Text, OrderId)> { records.all_entries(store.open("d"), on_defect).list() }

fn side_log() -> List<(OrderId, Move)> {
  records.side_log_after(store.open("d"), on_defect, 0, 1000)
}

test "edits during the scan are logged, and then merged with what was scanned" {
  var writer = with_orders([1, 2, 4, 5, 6])
  expect step_once(edit writer, on_defect, 3) == :scanning(Scan { after: 4 })
  make(edit writer, [update(1, "B"), delete(2), add(3, "C"), update(5, "D"), delete(6)])
  expect entries() == [("A", 1), ("A", 2), ("A", 4)]
  expect side_log().map(((id, _)) => id) == [1, 2, 3]

  writer = restart()
  expect step_once(edit writer, on_defect, 3) == :merging(0)
  expect step_once(edit writer, on_defect, 1) == :merging(1)

  // One of these has been merged and the other hasn't.
  make(edit writer, [update(1, "E"), update(3, "F")])
  expect step_once(edit writer, on_defect, 3) == :checking
  expect entries() == [("A", 4), ("D", 5), ("E", 1), ("F", 3)] and side_log().is_empty()
  expect step_once(edit writer, on_defect, 3) == :ready
}

test "a build finishes though more than a batch is edited between any two steps" {
  var writer = with_orders([1, 2, 3, 4, 5, 6, 1_000_000]), next_id = 7
  var run = Run(writer.latest(), on_defect, 2)

  // Seven orders take four batches of two. Eleven edits fall behind the scan, and take six more.
  for steps in 1..=10 {
    progress = run.step(edit writer)
    expect (progress is :scanning(_)) == (steps < 4) and (progress is :checking) == (steps == 10)
    for _ in 0..5 {
      make(edit writer, [add(next_id, "A"), update(next_id - 6, "changed for {next_id}")])
      next_id += 1
    }
  }
}

test "a running scan keeps up with adds, though short runs take steps in between" {
  var writer = with_orders([1, 2, 3, 4, 5, 6, 7, 8, 9]), next_id = 10
  var run = Run(writer.latest(), on_defect, 2)
  _ = run.step(edit writer)

  // Seven orders are left, and each round gains three on them.
  for round in 1..=3 {
    for _ in 0..5 {
      make(edit writer, [add(next_id, "A")])
      next_id += 1
    }

    var short_run = restart()
    _ = step_once(edit short_run, on_defect, 1)
    expect (run.step(edit writer) is :scanning(_)) == (round < 3)
  }
}

test "the scan reaches the largest id" {
  var writer = with_orders([Int.max_value()])
  expect step_once(edit writer, on_defect, 1) == :scanning(Scan { after: Int.max_value() })
  expect step_once(edit writer, on_defect, 1) == :merging(0)
  expect entries() == [("A", Int.max_value())]
}

test "an index that doesn't match the table is never declared ready" {
  (id, tampering) = each(tamperings)
  var writer = with_orders([1, 2])
  while step_once(edit writer, on_defect, 5) is not :checking {}
  tamper(edit writer, on_defect, id, tampering)

  expect step_once(edit writer, on_defect, 5) fails Mismatch { fields: on_defect }
  expect records.progress(store.open("d"), on_defect) == Progress.checking
}

// A restore from a backup can leave a build anywhere by the time that its check has passed.
test "only an index that has been merged is marked ready, and any other is reported" {
  steps = each(0..=5)
  var writer = with_orders([1, 2])
  for _ in 0..steps { _ = step_once(edit writer, on_defect, 2) }
  before = records.progress(store.open("d"), on_defect)

  run = Run(writer.latest(), on_defect, 2)
  writer.change((edit transaction) => {
    if steps >= 3 { return mark_ready(edit transaction, run) }
    expect mark_ready(edit transaction, run) fails SetBack { fields: on_defect }
  })

  after = records.progress(store.open("d"), on_defect)
  expect after == if steps >= 3 { some(:ready) } else { before }
}

test "a run from before a drop neither starts the index again nor touches its next build" {
  steps = each(0..=4)
  var writer = with_orders([1, 2])
  while step_once(edit writer, on_defect, 2) is not :checking {}
  var run = Run(writer.latest(), on_defect, 2)
  dropping.drop(edit writer, on_defect)
  for _ in 0..steps { _ = step_once(edit writer, on_defect, 2) }
  before = records.progress(store.open("d"), on_defect)

  expect run.step(edit writer) fails Dropped { .. }
  expect writer.change((edit transaction) => mark_ready(edit transaction, run)) fails Dropped { .. }
  expect records.progress(store.open("d"), on_defect) == before
}
