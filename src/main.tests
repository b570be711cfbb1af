// The helpers that run the real main on a simulated machine. The tests that use them are in rules/,
// with a file for each rule. Those in models/ check drawn runs against slow models.
import server/scenarios { CommandResult, run_command }

const walk: [u8] = embed "../examples/walk.txt"
const walk_output: [u8] = embed "../examples/walk.out"

pub fn with_tool(scene: fn()) { scenarios.run(main, autostart: false, files: [], scene) }

// Plays these lines on three replicas, and returns the responses and programs, without their times.
pub fn responses(lines: [Str]) -> List<Text> {
  ran = run_command("run -", input: "replicas hall annex cafe\n{lines.join("\n")}")
  expect ran.exit_code == 0 and ran.stdout.ends_with("Every promise was kept.\n")
  ran.stdout.lines().filter(line => line.slice(9, 13) == "    ").map(line => "{line[13..].trim()}")
}

pub fn expect_run(input: Str, output: Str, options: Str = "") {
  with_tool(() => {
    expect run_command("run - {options}", input: input) == CommandResult { stdout: "{output}\n" }
  })
}

pub fn expect_refusal(input: Str, message: Str) {
  with_tool(() => {
    expect run_command("run -", input: input)
      == CommandResult { exit_code: 2, stderr: "gateway: {message}\n" }
  })
}

test "the example's whole output" with scenarios {
  with_tool(() => {
    expect run_command("run -", input: walk.utf8_lossy())
      == CommandResult { stdout: walk_output.utf8_lossy() }
  })
}

test "a broken promise is in the verdict, and makes the exit code 1" {
  expect conclude(simulation.Totals { violations: 1 }) == 1
  expect Console.print.calls[0].args.t.ends_with("\nPromises broken: 1.")
}
