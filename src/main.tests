// These tests run the real main on a simulated machine.
import server/scenarios { CommandResult, run_command }

fn with_tool(scene: fn()) { scenarios.run(main, autostart: false, scene) }

test "place names an object's owners and fallbacks" with scenarios {
  with_tool(() => {
    expect run_command("place a")
      == CommandResult { stdout: "owners: [0, 1, 2]\nfallbacks: [3, 4]\n" }
    expect run_command("place a --nodes 2 --owners 2")
      == CommandResult { stdout: "owners: [0, 1]\nfallbacks: []\n" }
  })
}

test "an impossible cluster is refused" with scenarios {
  with_tool(() => {
    refused = run_command("place a --nodes 2")
    expect refused.exit_code == 2 and refused.stderr.contains("--owners can't be more than --nodes")
    expect run_command("place a --owners 0").exit_code == 2
  })
}
