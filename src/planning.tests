import ./arguments
import ./build_rules { Progress, Scan }

fn index_on(name: Str, progress: Progress = :ready) -> Index {
  Index { fields: Fields.read(name) else panic("the test names it"), progress }
}

// Each argument has its items between spaces.
fn chosen(ready: Str, asked: Str) -> Text {
  wanted = asked.words().map(word => arguments.condition(word))
  choose(ready.words().map(name => index_on(name)), wanted)?.text() else "table"
}

test "an index needs = or ^= on its first field" {
  for asked in ["", "status=open", "tram!=204 status=open"] {
    expect chosen("tram tram,status", asked) == "table"
  }

  for asked in ["tram=", "tram^=", "tram!=204 tram^=2"] {
    expect chosen("tram,status", asked) == "tram,status"
  }
}

test "an index that isn't ready is passed over" {
  progress = each(Progress.scanning(Scan {}), Progress.merging(0), Progress.checking)
  wanted = ["tram=204", "status=open"].map(word => arguments.condition(word))
  expect choose([index_on("tram,status", progress)], wanted) is none
  expect choose([index_on("tram,status", progress), index_on("status")], wanted) == Fields(:status)
}

test "the longest run of = comes first" {
  expect chosen("tram note,status", "tram=1 status=a note=b") == "note,status"
  expect chosen("tram,defect status,tram,note", "tram=1 defect^=B status=a") == "status,tram,note"
  expect chosen("tram status,note", "tram^=1 status=a") == "status,note"
  expect chosen("tram,defect,status note", "tram=1 defect!=B status=a note=b") == "note"
}

test "then a ^= on the field after the run" {
  expect chosen("tram tram,defect,note", "tram=1 defect^=") == "tram,defect,note"
  expect chosen("tram tram,defect,note", "tram=1 note^=a") == "tram"
  expect chosen("tram defect", "tram=1 defect=B defect^=B") == "tram"
}

test "then the fewest fields, and then the first that's listed" {
  expect chosen("tram,defect note", "tram^=1 defect=B note^=a") == "note"
  expect chosen("status,tram tram,status", "status=a tram=1") == "tram,status"
  expect chosen("tram,defect tram,note", "tram=1") == "tram,defect"
}
