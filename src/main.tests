// These tests run the real main on a simulated machine.
import server/scenarios { CommandResult, run_command }

test "it lists a document's sentences" with scenarios {
  scenarios.run(main, autostart: false, files: [("in", "<b>Hello.</b>")], () => {
    expect run_command("in") == CommandResult { stdout: "1 <b>Hello.</b>\n" }
    expect run_command("x")
      == CommandResult { exit_code: 2, stderr: "tmquote: \"x\": no such file or folder\n" }
  })
}
