const halfway = Progress.scanning(Scan { after: 5 })

test "an edit behind the scan goes in the side log, and one ahead of it is left for the scan" {
  expect effect_of_edit(halfway, 5, "A", "B", none)
    == Effect { logged: Move { listed: "A", current: "B" } }
  expect effect_of_edit(halfway, 6, "A", "B", none) == Effect {}
}

test "the side log remembers the value that was scanned through later edits" {
  logged = Move { listed: "A", current: "B" }
  expect effect_of_edit(halfway, 1, "B", none, logged)
    == Effect { logged: Move { listed: "A", current: none } }
  expect effect_of_edit(halfway, 1, "B", "A", logged) == Effect {}
  expect effect_of_edit(:merging(0), 1, "B", "C", logged) == Effect { unlist: "A", list: "C" }
}

test "the largest batch size can be used after an add" {
  expect halfway.after_add(9).batch_limit(Int.max_value(), halfway) == Int.max_value()
}

test "a scan that was set back under a running build takes a plain batch" {
  expect halfway.batch_limit(2, Progress.scanning(Scan { after: 9, added: 7 })) == 2
}
