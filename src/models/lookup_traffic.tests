// Checks a run with lookups against the same run with reads in their place.
import ../chaos { Shape }
import ../script { Script }
import ../simulation { Totals, run }
import ./runs { with_lookups }

// A run's totals, and each message and token with its time. What reads and lookups say is left out.
fn traffic(script: Script, seed: Int) -> (Totals, List<Text>) {
  start = Console.print.calls.size
  totals = run(script, seed, :messages)
  lines = Console.print.calls[start..].filter_map(call => {
    line = "{call.args.t}"
    if line.contains(" -> ") { return line }
    "{line[..9]} {try line.cut_text(", token ").1}"
  })

  (totals, lines)
}

test "a lookup takes the same time, messages and token as a read, whatever the faults" (seed: Int) {
  generated = chaos.generate(Shape { talks: 3, steps: 60 }, seed)
  expect traffic(with_lookups(generated), seed) == traffic(generated, seed)
}
