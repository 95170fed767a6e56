// These tests run the real main on a simulated machine.
import server/scenarios { CommandResult, run_command }

fn with_tool(scene: fn()) { scenarios.run(main, autostart: false, scene) }

test "it counts the primes in the range" with scenarios {
  with_tool(() => {
    expect run_command("--start 10 --count 10") == CommandResult { stdout: "4 primes\n" }
  })
}
