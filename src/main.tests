// These tests run the real main on a simulated machine.
import server/scenarios { CommandResult, run_command, write_file }

// Runs a test's commands on a machine that has an empty store in d.
fn with_store(scene: fn()) {
  scenarios.run(main, autostart: false, () => {
    expect run_command("d init") == CommandResult {}
    scene()
  })
}

// Returns the output of a command that has to succeed.
fn depot(arguments: Str, input: Str = "") -> Text {
  ended = run_command("d {arguments}", input: input)
  expect (ended.exit_code, ended.stderr) == (0, "")
  ended.stdout
}

fn failure(exit_code: Int, message: Str) -> CommandResult {
  CommandResult { exit_code, stderr: "depot: {message}\n" }
}

test "orders are added, updated and deleted" with scenarios {
  with_store(() => {
    expect depot("add 20 --tram 7 --defect BRK --status open --mechanic Ann --note worn")
      == "added 20\n"
    expect depot("add 3") == "added 3\n"
    first = `{"id":3,"tram":"","defect":"","status":"","mechanic":"","note":""}` + "\n"
    second =
      `{"id":20,"tram":"7","defect":"BRK","status":"open","mechanic":"Ann","note":"worn"}` + "\n"
    expect depot("list") == first + second

    expect depot("update 20 --status done --note=") == "updated 20\n"
    expect depot("get 20") == second.replace("open", "done").replace("worn", "")
    expect depot("update 20 --tram 8 --defect DOOR --mechanic Bo") == "updated 20\n"
    expect depot("get 20")
      == `{"id":20,"tram":"8","defect":"DOOR","status":"done","mechanic":"Bo","note":""}` + "\n"

    expect depot("delete 20") == "deleted 20\n"
    expect depot("list") == first
  })
}

test "an edit that's refused changes nothing" with scenarios {
  with_store(() => {
    _ = depot("add 1 --defect BRK")
    before = depot("list")
    expect run_command("d add 1 --defect DOOR") == failure(1, "order 1 exists already")
    for command in ["update", "delete", "get"] {
      expect run_command("d {command} 2") == failure(1, "there's no order 2")
    }

    expect run_command("d add 0").exit_code == 2
    expect depot("list") == before
  })
}

test "a missing or damaged store is reported" with scenarios {
  with_store(() => {
    expect run_command("e add 1") == failure(3, "there's no store in e: make one with init")
    write_file("d/head", "")
    expect run_command("d list")
      == failure(3, "the store is damaged: d/head is missing or has been changed")
  })
}
