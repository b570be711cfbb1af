import ./script { parse }
import ./simulation

type Few = Int where 1 <= it <= 7

test "every promise is kept, whatever the faults" (
  seed: Int,
  replicas: Few,
  organizers: Few,
  talks: Few,
) {
  generated = generate(Shape { replicas, organizers, talks, steps: 150 }, seed)
  expect simulation.run(generated, seed, :quiet).violations == 0
}

// A cluster that refused everyone would keep every promise too.
test "a long run meets every fault, and still serves most requests" {
  totals = simulation.run(generate(Shape { steps: 3000 }, 1), 1, :quiet)
  expect totals.violations == 0
  expect totals.turned_away > 0 and totals.unanswered > 0
  expect totals.crashes > 0 and totals.messages_lost > 0
  expect totals.edits_confirmed + totals.reads_and_lookups > totals.turned_away + totals.unanswered
}

// Random runs only test what their scripts contain.
test "a random script has every kind of line, and is rough again after it settles" {
  lines = generate(Shape { steps: 3000 }, 1).lines()
  for word in [
    "reads", "schedules", "cancels", "retries", "&", "crash", "restart", "cut", "mend", "wait",
    "settle", "5s",
  ] {
    expect lines.any(line => line.words().has(word))
  }

  expect lines.any(line => line.ends_with(" reads"))
  for at, line in lines {
    if at == 0 or line == "settle" {
      expect lines[at + 1..at + 4] == ["lose 15%", "repeat 15%", "delay 5ms to 300ms"]
    }
  }
}

test "with no faults, every request is served" (seed: Int, replicas: Few) {
  generated = generate(Shape { replicas }, seed)
  steps = generated.steps.filter_map(step => {
    if step is :ask(ask) { Step.ask(Ask { ..ask, in_background: false }) } else { none }
  })

  totals = simulation.run(Script { ..generated, steps }, seed, :quiet)
  expect totals.edits_confirmed
    == steps.count(step => step is :ask(Ask { deed: :change(_, _), .. }))
  expect totals.reads_and_lookups == steps.count(step => step is :ask(Ask { deed: :view, .. }))
}

test "a generated script reads back the same" (seed: Int, replicas: Few) {
  generated = generate(Shape { replicas }, seed)
  expect parse(generated.lines().join("\n")) == generated
}
