// These tests run the real main on a simulated machine.
import server/scenarios { CommandResult, run_command }

fn with_tool(scene: fn()) { scenarios.run(main, autostart: false, scene) }

fn refused(message: Str) -> CommandResult {
  CommandResult { exit_code: 2, stderr: "roundhouses: {message}\n" }
}

test "sample prints a site that depends on the seed" with scenarios {
  with_tool(() => {
    first = run_command("sample --holes 50 --rings 1")
    expect first.exit_code == 0 and first.stdout.lines().size == 51
    expect run_command("sample --holes 50 --rings 1 --seed 1") == first
    expect run_command("sample --holes 50 --rings 1 --seed 2") != first
  })
}

test "sample refuses a site that can't hold its rings" with scenarios {
  with_tool(() => {
    expect run_command("sample --holes 5")
      == refused("--holes is too few for the posts of that many rings")
    narrow = run_command("sample --width 14.999")
    expect narrow.exit_code == 2 and narrow.stderr.contains("--width must be from 15")
  })
}
