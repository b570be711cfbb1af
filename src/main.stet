// The command that drives the simulation. It exits with 1 if the audit finds a broken promise, and
// with 2 for a wrong option or script.
import cli
import io
import system
import ./chaos { Shape }
import ./script
import ./simulation { Detail }

// Simulates lagging replicas of a conference program, and checks what organizers are shown.
data Options {
  seed: Int = 1,          // the same seed gives the same run
  show: Detail = :story,  // how much to print
  command: Command,
}

type Command =
  | run(script: cli.FileOrDash)  // play a script, or standard input for -
  | random(Shape)                // play a script that's made up from the seed
  | generate(Shape)              // print that script, to edit or to play with run

Options is cli.Cli { seed as "--seed N", show as "--show", command as "COMMAND" }

fn play_file(file: cli.FileOrDash, options: Options) -> u8 {
  bytes = io.reader_or_stdin(file.path()).read_all() catch e { return refuse("{e}") }
  text = bytes.utf8() else return refuse("the script isn't UTF-8")
  parsed = script.parse(text) catch mistake {
    return refuse("line {mistake.line_number}: {mistake.message}")
  }

  play(parsed, options)
}

fn play(chosen: script.Script, options: Options) -> u8 {
  proved require script.is_within_limits(chosen)

  conclude(simulation.run(chosen, options.seed, options.show))
}

fn conclude(totals: simulation.Totals) -> u8 {
  Console.print(totals.summary())
  if totals.violations == 0 { 0 } else { 1 }
}

fn refuse(message: Str) -> u8 { io.report(2, "gateway: {system.unquoted_line(message)}") }

fn main() -> u8 {
  options = cli.read<Options>("gateway") catch e { return cli.report(e) }
  match options.command {
    :run(file) => play_file(file, options)
    :random(shape) => play(chaos.generate(shape, options.seed), options)
    :generate(shape) => {
      for line in chaos.generate(shape, options.seed).lines() { Console.print(line) }
      0
    }
  }
}
