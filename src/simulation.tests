// How a simulation plays a script's lines, and how it reports a broken promise.
import ./message { Reply, Request }
import ./network { Delay }
import ./samples { edit_of, program_of }
import ./script { parse }

const venues: List<Text> = ["hall", "annex", "cafe"]

fn script_of(lines: [Str]) -> Script { parse("replicas {venues.join(" ")}\n{lines.join("\n")}") }

// Plays these lines, and stops without letting the network settle.
fn midway(lines: [Str], detail: Detail = :quiet) -> Simulation {
  var simulation = Simulation { replicas: venues, detail, cluster: Cluster(venues.size, 1) }
  for step in script_of(lines).steps { simulation.play(step, "") }
  simulation
}

// Every disk and every token is wiped, behind the audit's back.
fn Simulation.lose_everything(edit self) {
  @cluster = Cluster(venues.size, 1)
  @session_ids.clear()
}

// The lines that were printed, without their times.
fn printed() -> List<Text> { Console.print.calls.map(call => "{call.args.t[11..]}") }

fn broken() -> List<Text> {
  printed().filter_map(line => "{try line.strip_prefix("BROKEN: ")}")
}

fn Simulation.have_hall_send(edit self, answer: Answer) {
  token = @cluster.nodes[0].replica.journal.token()
  request = Request { session: 0, number: 1, token, action: :view }
  reply = Reply { request, outcome: :served(Frozen.of(answer), token) }
  @observe(:delivered(:request(0, request), [:reply(0, reply)]))
}

// Plays a script and settles it, for the tests in models/. After each step, `watch` gets the lines
// that it printed.
pub fn play_watched(generated: Script, seed: Int, watch: fn([Text], Cluster)) -> Totals {
  cluster = Cluster(generated.replicas.size, seed)
  var simulation = Simulation { replicas: generated.replicas, detail: :story, cluster }
  for step in generated.steps + [:settle] {
    start = Console.print.calls.size
    simulation.play(step, generated.line_for(step))
    watch(Console.print.calls[start..].map(call => "{call.args.t}"), simulation.cluster)
  }

  simulation.totals
}

test "each kind of fault is set by its line, and leaves the others alone" {
  lines = ["lose 20%", "repeat 30%", "delay 1s to 2s"]
  first = each(0..3)
  expect midway(lines[first..] + lines[..first]).cluster.faults()
    == Faults { lose: 20, repeat: 30, delay: Delay { shortest: 1s, longest: 2s } }
}

test "a wait is as long as it says" {
  expect midway(["wait 1.5s", "wait 2ms"]).cluster.now == 1502ms
}

test "each crash and each unanswered request is counted once" {
  lines = ["crash hall", "crash hall", "ann at hall reads", "restart hall", "crash hall"]
  totals = midway(lines).totals
  expect totals.crashes == 2 and totals.unanswered == 1
}

// A real cluster keeps every promise, so no script can show that a run uses its audit. The rest of
// these tests break each promise from outside the cluster, and expect the run to say so.
test "a run reports confirmed edits that aren't shown, and are gone in the end" {
  var simulation = midway(["ann at hall schedules keynote 09:00"], each(Detail.all))
  simulation.lose_everything()
  totals = simulation.play_script(script_of(["bob at hall reads", "ann at annex reads"]))
  expect broken() == [
    "ann was not shown their own confirmed edit (keynote)",
    "hall has forgotten a confirmed edit (keynote)",
    "annex has forgotten a confirmed edit (keynote)",
    "cafe has forgotten a confirmed edit (keynote)",
  ]
  expect totals.violations == 4
  expect not printed().has("  every replica agrees on the program")
}

test "a run reports a program that goes back, for each talk" {
  var simulation =
    midway(["ann at hall cancels keynote", "ann at hall cancels lunch", "bob at hall reads"])
  simulation.lose_everything()
  simulation.play(script_of(["bob at hall reads"]).steps[0], "")
  expect broken() == [
    "bob was shown an older program than they had read (keynote)",
    "bob was shown an older program than they had read (lunch)",
  ]
  expect simulation.totals.violations == 2
}

test "a run reports a program that's older than a warning" {
  var simulation =
    midway(["ann at hall schedules keynote 09:00", "bob at hall schedules panel 09:00"])
  simulation.lose_everything()
  simulation.play(script_of(["bob at hall reads"]).steps[0], "")
  expect broken().has("bob was shown an older program than they had read (keynote)")
}

test "a run reports an answer that's older than a lookup, or than its warning" {
  var simulation = midway([
    "ann at hall schedules keynote 09:00",
    "ann at hall schedules panel 09:00",
    "ann at hall schedules lunch 12:00",
    "bob at hall looks up keynote",
  ])

  simulation.lose_everything()
  for talk in ["keynote", "panel", "lunch"] {
    simulation.play(script_of(["bob at annex looks up {talk}"]).steps[0], "")
  }

  expect broken() == [
    "bob was shown an older program than they had read (keynote)",
    "bob was shown an older program than they had read (panel)",
  ]
}

test "a run reports an edit that nobody made" {
  var simulation = midway(["ann at hall reads"])
  forged = program_of([edit_of(1, "bob", "keynote", "09:00")])
  simulation.observe(:answered(Visit { session: 0, replica: 0 }, :shown(forged, Warnings {})))
  expect broken() == ["ann was shown an edit that nobody made (keynote)"]
  expect simulation.totals.violations == 1
}

test "a run reports a confirmation that names an edit that nobody made" {
  var simulation = midway(["ann at hall cancels keynote"])
  made = simulation.cluster.nodes[0].replica.journal.logs[0][0]
  forged = edit_of(9, "bob", "keynote", "09:00")
  simulation.observe(
    :answered(Visit { session: 0, replica: 0 }, :confirmed(made, forged, Warnings {}))
  )
  expect broken() == ["ann was shown an edit that nobody made (keynote)"]
}

test "a run reports a lookup that leaves out an edit, as it's sent and as it arrives" {
  var simulation = midway(["ann at hall cancels keynote"], each(Detail.all))
  answer = Answer.looked_up("keynote", none, Warnings {})
  simulation.have_hall_send(answer)
  simulation.observe(:answered(Visit { session: 0, replica: 0 }, answer))
  expect broken() == [
    "hall gave a false answer to a lookup (keynote)",
    "ann was not shown their own confirmed edit (keynote)",
  ]
  expect simulation.totals.violations == 2
}

test "a run reports an answer whose warnings are missing or false" {
  var simulation = midway(
    [
      "ann at hall schedules keynote 09:00",
      "bob at hall schedules keynote 10:00",
      "cy at hall schedules panel 10:00",
    ],
    each(Detail.all),
  )

  journal = copy simulation.cluster.nodes[0].replica.journal
  bobs = journal.logs[0][1]
  warnings = Warnings { overruled: [bobs] }
  simulation.have_hall_send(
    each(
      Answer.shown(journal.program, warnings),
      Answer.looked_up("keynote", bobs, warnings),
      Answer.confirmed(bobs, none, warnings),
    )
  )
  expect broken() == [
    "hall gave a false warning (keynote)",
    "hall left out a warning (keynote)",
    "hall left out a warning (10:00)",
  ]
  expect simulation.totals.violations == 3
}

// The hall's program is the same as the others', but only it holds the edit that was overruled.
test "a run reports replicas whose warnings differ" {
  var simulation = midway([
    "lose 100%",
    "ann at hall schedules keynote 09:00",
    "bob at annex schedules keynote 10:00 &",
    "settle",
    "ann at hall retries",
  ])

  simulation.audit_replicas()
  expect broken() == ["annex left out a warning (keynote)", "cafe left out a warning (keynote)"]
}

// The edit has arrived but isn't confirmed yet, so nothing is wrong except that replicas differ.
test "a run reports replicas that disagree, whichever is the odd one" {
  odd_one = each("hall", "annex", "cafe")
  var simulation = midway(["ann at {odd_one} schedules keynote 09:00 &", "wait 15ms"], :story)
  simulation.audit_replicas()

  differing = if odd_one == "hall" { venues[1..] } else { venues.filter(name => name == odd_one) }
  expect broken() == differing.map(name => "{name} disagrees with the first replica (keynote)")
  expect simulation.totals.violations == differing.size
  expect not printed().has("  every replica agrees on the program")
}

test "each settle in a script is audited, and so is its end" {
  var simulation = midway(["ann at hall schedules keynote 09:00"])
  simulation.lose_everything()
  last_line = each("wait 1s", "settle")
  expect simulation.play_script(script_of(["settle", last_line])).violations == 2 * venues.size
}
