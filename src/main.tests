// Runs the real main and the real C library on a simulated machine. The tests are in end_to_end/.
import server/scenarios { CommandResult, run_command }

// This is for a test that talks to the program while it's running.
pub fn with_tool(scene: fn()) { scenarios.run(main, autostart: false, scene) }

// Sends all of the input, and waits for the program to end.
pub fn run(args: Str, input: Str = "") -> CommandResult {
  var ended: CommandResult? = none
  with_tool(() => ended = run_command(args, input: input))
  ended else panic("the scene didn't run")
}
