// These tests run the real main on a simulated machine.
import server/scenarios { CommandResult, run_command }

fn with_tool(scene: fn()) { scenarios.run(main, autostart: false, scene) }

fn refused(message: Str) -> CommandResult {
  CommandResult { exit_code: 1, stderr: "claimtag: {message}\n" }
}

test "verify accepts a code, and says what's wrong with a bad copy" with scenarios {
  with_tool(() => {
    expect run_command("verify 224MHA") == CommandResult { stdout: "valid\n" }
    expect run_command("verify 224mha") == CommandResult { stdout: "valid\n" }
    expect run_command("verify 224MAH") == refused("rejected: its check character doesn't match")
    expect run_command("verify 224MH") == refused("rejected: a code has 6 characters")
    expect run_command("verify 224NHA") == refused("rejected: it has a character that no code uses")
    expect run_command("verify").exit_code == 2
  })
}
