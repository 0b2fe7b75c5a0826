// These tests run the real main on a simulated machine.
import server/scenarios { CommandResult, check_all_or_nothing, read_file, run_command }

const plain = "District: Gippsland\nHigh St is closed.\n"
const marked = plain.replace("St", `<!--auto:bce61c91--><sub alias="Street">St</sub>`)

fn with_tool(scene: fn()) {
  scenarios.run(main, autostart: false, files: [("plain", plain), ("marked", marked)], scene)
}

test "strip restores a script, and leaves a plain one alone" with scenarios {
  with_tool(() => {
    expect run_command("strip marked plain") == CommandResult {}
    expect read_file("marked") == plain and read_file("plain") == plain
  })
}

test "a missing script isn't created, and doesn't hold up the next" with scenarios {
  with_tool(() => {
    expect run_command("strip x marked")
      == CommandResult { exit_code: 2, stderr: "saymark: \"x\": no such file or folder\n" }
    expect read_file("x") is none and read_file("marked") == plain
  })
}

test "whatever fails, strip leaves the old script or the new one" with scenarios {
  with_tool(() => check_all_or_nothing("strip marked"))
}
