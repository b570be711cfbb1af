// A real cluster keeps every promise, so no script can show that a run uses its audit. These tests
// break each promise from outside the cluster, and expect the run to say so.
import ./chaos { Shape }
import ./message { Reply, Request }
import ./network { Delay }
import ./program { Details, Edit }
import ./script { parse }

const venues: List<Text> = ["hall", "annex", "cafe"]

fn script_of(lines: [Str]) -> Script { parse("replicas {venues.join(" ")}\n{lines.join("\n")}") }

// Plays these lines, and stops without letting the network settle.
fn midway(lines: [Str], detail: Detail = :quiet) -> Simulation {
  var simulation = Simulation { replicas: venues, detail, cluster: Cluster(venues.size, 1) }
  for step in script_of(lines).steps { simulation.play(step, "") }
  simulation
}

// Every disk and every token is wiped, behind the audit's back.
fn Simulation.lose_everything(edit self) {
  @cluster = Cluster(venues.size, 1)
  @session_ids.clear()
}

// The lines that were printed, without their times.
fn printed() -> List<Text> { Console.print.calls.map(call => "{call.args.t[11..]}") }

fn broken() -> List<Text> {
  printed().filter_map(line => "{try line.strip_prefix("BROKEN: ")}")
}

test "a run reports confirmed edits that aren't shown, and are gone in the end" {
  var simulation = midway(["ann at hall schedules keynote 09:00"], each(Detail.all))
  simulation.lose_everything()
  totals = simulation.play_script(script_of(["bob at hall reads", "ann at annex reads"]))
  expect broken() == [
    "ann was not shown their own confirmed edit (keynote)",
    "hall has forgotten a confirmed edit (keynote)",
    "annex has forgotten a confirmed edit (keynote)",
    "cafe has forgotten a confirmed edit (keynote)",
  ]
  expect totals.violations == 4
  expect not printed().has("  every replica agrees on the program")
}

test "a run reports a program that goes back, for each talk" {
  var simulation =
    midway(["ann at hall cancels keynote", "ann at hall cancels lunch", "bob at hall reads"])
  simulation.lose_everything()
  simulation.play(script_of(["bob at hall reads"]).steps[0], "")
  expect broken() == [
    "bob was shown an older program than they had read (keynote)",
    "bob was shown an older program than they had read (lunch)",
  ]
  expect simulation.totals.violations == 2
}

test "a run reports a program that's older than a warning" {
  var simulation =
    midway(["ann at hall schedules keynote 09:00", "bob at hall schedules panel 09:00"])
  simulation.lose_everything()
  simulation.play(script_of(["bob at hall reads"]).steps[0], "")
  expect broken().has("bob was shown an older program than they had read (keynote)")
}

test "a run reports an answer that's older than a lookup, or than its warning" {
  var simulation = midway([
    "ann at hall schedules keynote 09:00",
    "ann at hall schedules panel 09:00",
    "ann at hall schedules lunch 12:00",
    "bob at hall looks up keynote",
  ])

  simulation.lose_everything()
  for talk in ["keynote", "panel", "lunch"] {
    simulation.play(script_of(["bob at annex looks up {talk}"]).steps[0], "")
  }

  expect broken() == [
    "bob was shown an older program than they had read (keynote)",
    "bob was shown an older program than they had read (panel)",
  ]
}

test "a run reports an edit that nobody made" {
  var simulation = midway(["ann at hall reads"]), forged = Program()
  forged.apply(Frozen.of(Details { time: 1, organizer: "bob", talk: "keynote", slot: "09:00" }))
  simulation.observe(:answered(Visit { session: 0, replica: 0 }, :shown(forged, Warnings {})))
  expect broken() == ["ann was shown an edit that nobody made (keynote)"]
  expect simulation.totals.violations == 1
}

test "a run reports a confirmation that names an edit that nobody made" {
  var simulation = midway(["ann at hall cancels keynote"])
  made = simulation.cluster.nodes[0].replica.journal.logs[0][0]
  forged = Frozen.of(Details { time: 9, organizer: "bob", talk: "keynote", slot: "09:00" })
  simulation.observe(
    :answered(Visit { session: 0, replica: 0 }, :confirmed(made, forged, Warnings {}))
  )
  expect broken() == ["ann was shown an edit that nobody made (keynote)"]
}

fn Simulation.have_hall_send(edit self, answer: Answer) {
  token = @cluster.nodes[0].replica.journal.token()
  request = Request { session: 0, number: 1, token, action: :view }
  reply = Reply { request, outcome: :served(Frozen.of(answer), token) }
  @observe(:delivered(:request(0, request), [:reply(0, reply)]))
}

test "a run reports a lookup that leaves out an edit, as it's sent and as it arrives" {
  var simulation = midway(["ann at hall cancels keynote"], each(Detail.all))
  answer = Answer.looked_up("keynote", none, Warnings {})
  simulation.have_hall_send(answer)
  simulation.observe(:answered(Visit { session: 0, replica: 0 }, answer))
  expect broken() == [
    "hall gave a false answer to a lookup (keynote)",
    "ann was not shown their own confirmed edit (keynote)",
  ]
  expect simulation.totals.violations == 2
}

test "a run reports an answer whose warnings are missing or false" {
  var simulation = midway(
    [
      "ann at hall schedules keynote 09:00",
      "bob at hall schedules keynote 10:00",
      "cy at hall schedules panel 10:00",
    ],
    each(Detail.all),
  )

  journal = copy simulation.cluster.nodes[0].replica.journal
  bobs = journal.logs[0][1]
  warnings = Warnings { overruled: [bobs] }
  simulation.have_hall_send(
    each(
      Answer.shown(journal.program, warnings),
      Answer.looked_up("keynote", bobs, warnings),
      Answer.confirmed(bobs, none, warnings),
    )
  )
  expect broken() == [
    "hall gave a false warning (keynote)",
    "hall left out a warning (keynote)",
    "hall left out a warning (10:00)",
  ]
  expect simulation.totals.violations == 3
}

// The hall's program is the same as the others', but only it holds the edit that was overruled.
test "a run reports replicas whose warnings differ" {
  var simulation = midway([
    "lose 100%",
    "ann at hall schedules keynote 09:00",
    "bob at annex schedules keynote 10:00 &",
    "settle",
    "ann at hall retries",
  ])

  simulation.audit_replicas()
  expect broken() == ["annex left out a warning (keynote)", "cafe left out a warning (keynote)"]
}

// The edit has arrived but isn't confirmed yet, so nothing is wrong except that replicas differ.
test "a run reports replicas that disagree, whichever is the odd one" {
  odd_one = each("hall", "annex", "cafe")
  var simulation = midway(["ann at {odd_one} schedules keynote 09:00 &", "wait 15ms"], :story)
  simulation.audit_replicas()

  differing = if odd_one == "hall" { venues[1..] } else { venues.filter(name => name == odd_one) }
  expect broken() == differing.map(name => "{name} disagrees with the first replica (keynote)")
  expect simulation.totals.violations == differing.size
  expect not printed().has("  every replica agrees on the program")
}

test "each settle in a script is audited, and so is its end" {
  var simulation = midway(["ann at hall schedules keynote 09:00"])
  simulation.lose_everything()
  last_line = each("wait 1s", "settle")
  expect simulation.play_script(script_of(["settle", last_line])).violations == 2 * venues.size
}

test "each kind of fault is set by its line, and leaves the others alone" {
  lines = ["lose 20%", "repeat 30%", "delay 1s to 2s"]
  first = each(0..3)
  expect midway(lines[first..] + lines[..first]).cluster.faults()
    == Faults { lose: 20, repeat: 30, delay: Delay { shortest: 1s, longest: 2s } }
}

test "a wait is as long as it says" {
  expect midway(["wait 1.5s", "wait 2ms"]).cluster.now == 1502ms
}

test "each crash and each unanswered request is counted once" {
  lines = ["crash hall", "crash hall", "ann at hall reads", "restart hall", "crash hall"]
  totals = midway(lines).totals
  expect totals.crashes == 2 and totals.unanswered == 1
}

// The edits that a token such as "hall:2 cafe:1" counts.
fn Simulation.counted_by(self, token: Str) -> List<Edit> {
  var edits = List<Edit>()
  for part in token.words() {
    (name, count) = part.cut(':')
    origin = @replicas.find_where(replica => replica == name) else panic("a token names replicas")
    log = @cluster.nodes[origin].replica.journal.logs[origin]
    edits.extend(log[..count?.to_int() else panic("a token has counts")])
  }

  edits
}

// The edit of this talk that was made last, among those that a token counts.
fn Simulation.last_edit(self, talk: Str, token: Str) -> Edit {
  of_talk = @counted_by(token).filter(change => change.talk == talk)
  of_talk.max_by(change => change.time) else panic("the token has no edit of {talk}")
}

// A token counts all that its replica held, so it says what that replica's program was.
test "a printed confirmation has the talk as its replica did, whatever the faults" (seed: Int) {
  generated = chaos.generate(Shape { organizers: 5, talks: 2, steps: 150 }, seed)
  cluster = Cluster(generated.replicas.size, seed)
  var simulation = Simulation { replicas: generated.replicas, detail: :story, cluster }
  _ = simulation.play_script(generated)

  for line in printed() {
    [_, "confirms", "to", _, "that", talk, ..] = line.words().list() else continue
    (told, some(token)) = line.cut_text(", token [") else panic("a confirmation has a token")
    standing = simulation.last_edit(talk, token.trim_suffix("]"))
    place = standing.slot.map(slot => "at {slot}") else "canceled"
    if told.contains(" {talk} was ") {
      expect told.ends_with(", but it's now {place} (by {standing.organizer})")
      expect not told.contains(" was {place},")
    } else {
      expect told.ends_with(" that {talk} is {place}")
    }
  }
}

// The tickets' rules for warnings and lookups, word for word and slowly. It follows a run's printed
// story, and never looks at what an edit says that its organizer had seen. An edit is known by its
// time.
type Model {
  seen_by: Map<Text, Set<Int>> = Map(),
  seen_before: Map<Int, Set<Int>> = Map(),
  looking_for: Map<Text, Text> = Map(),
}

fn description(talk: Str, standing: read Edit?) -> Text {
  change = standing else return "it has no talk named {talk}"
  slot = change.slot else return "{talk} is canceled (by {change.organizer})"
  "{talk} is at {slot} (by {change.organizer})"
}

fn stands(change: Edit, held: [Edit]) -> Bool {
  not held.any(other => other.talk == change.talk and other.time > change.time)
}

fn Model.is_cleared(self, change: Edit, held: [Edit]) -> Bool {
  held.any(later => {
    later.talk == change.talk
      and later.time > change.time
      and (later.organizer == change.organizer
        or later.slot == change.slot
        or @seen_before[later.time].has(change.time))
  })
}

// Each warning's line, and the edits that it names.
fn Model.warnings(self, held: [Edit]) -> Map<Text, List<Edit>> {
  var found = Map<Text, List<Edit>>()
  standing = Set.of(held.filter(change => stands(change, held))).keys()
  for change in held {
    if not stands(change, held) and not @is_cleared(change, held) {
      place = change.slot.map(slot => "at {slot}") else "canceled"
      found["! overruled unseen: {change.talk} {place} (by {change.organizer})"] = [change]
    }

    slot = change.slot else continue
    sharing = standing.filter(other => other.slot == slot).sorted_by(other => other.talk[..])
    talks = sharing.map(other => "{other.talk} (by {other.organizer})")
    if sharing.size > 1 {
      found["! double-booked: {slot} has {talks.join(", ")}"] = sharing
    }
  }

  found
}

// Takes one line of the story, and returns the warnings that have to follow it.
fn Model.follow(edit self, line: Str, simulation: Simulation) -> List<Text> {
  words = line.words().list()
  time = words[0].trim_suffix("s").replace(".", "").to_int() else panic("a line has its time")
  held = simulation.counted_by(line.cut_text(", token [").1?.trim_suffix("]") else "")
  var warnings = @warnings(held), named = List<Edit>()
  organizer = match words[1..] {
    [who, "at", _, "schedules" | "cancels", ..] => {
      @seen_before[time] = copy @seen_by.get_or_insert(who, Set())
      who
    }
    [_, "shows", who, ..] => {
      named = held.filter(change => stands(change, held))
      who
    }
    [_, "tells", who, "that", ..] => {
      talk = @looking_for[copy who]
      warnings.retain((_, edits) => edits.any(change => change.talk == talk))
      named = held.filter(change => change.talk == talk and stands(change, held))
      expect line.contains(" that {description(talk, named.first())}, token [")
      who
    }
    [who, "at", _, "looks", "up", talk, ..] => {
      @looking_for[who] = talk
      return []
    }
    [_, "confirms", "to", who, "that", talk, tense, ..] => {
      warnings.retain((_, edits) => edits.any(change => change.talk == talk))
      if tense == "was" {
        named = held.filter(change => change.talk == talk and stands(change, held))
      }

      who
    }
    ["every", "replica", "agrees", ..] =>
      return @warnings(simulation.cluster.nodes[0].replica.journal.edits.keys()).keys().sorted()
    else => return []
  }

  for _, edits in warnings { named.extend(edits) }
  @seen_by.get_or_insert(organizer, Set()).extend(named.map(change => change.time))
  warnings.keys().sorted()
}

fn Model.check(edit self, lines: [Text], simulation: Simulation) {
  var due = List<Text>(), warned = List<Text>()
  for line in lines {
    if line.strip_prefix(" ".repeat(15)) is some(row) {
      if row.starts_with("! ") { warned.push(row) } else { expect warned.is_empty() }
      continue
    }

    expect warned == due
    warned.clear()
    due = @follow(line, simulation)
  }

  expect warned == due
}

// With only three slots, edits often collide and often agree.
fn crowded(step: Step) -> Step {
  :ask(ask) = step else return step
  :change(talk, some(slot)) = ask.deed else return step
  :ask(Ask { ..ask, deed: :change(talk, "{slot[6..]}") })
}

// Random scripts have no lookups, so this turns three reads in four into one.
fn with_lookups(generated: Script) -> Script {
  talks = ["keynote", "panel", "workshop"]
  steps = List.filled_by(generated.steps.size, at => {
    step = generated.steps[at]
    if step is :ask(ask) and ask.deed is :view and talks.get(at % 4) is some(talk) {
      Step.ask(Ask { ..ask, deed: :look_up(talk) })
    } else {
      step
    }
  })

  Script { ..generated, steps }
}

fn expect_to_match_model(generated: Script, seed: Int) {
  cluster = Cluster(generated.replicas.size, seed)
  var simulation = Simulation { replicas: generated.replicas, detail: :story, cluster }
  var model = Model {}
  for step in generated.steps.map(step => crowded(step)) + [:settle] {
    start = Console.print.calls.size
    simulation.play(step, generated.line_for(step))
    model.check(Console.print.calls[start..].map(call => "{call.args.t}"), simulation)
  }

  expect simulation.totals.violations == 0
}

test "every printed warning is due, and every one that's due is printed, whatever the faults" (
  seed: Int,
) {
  expect_to_match_model(chaos.generate(Shape { organizers: 5, talks: 3, steps: 200 }, seed), seed)
}

test "a printed lookup has its replica's talk and warnings, whatever the faults" (seed: Int) {
  generated = chaos.generate(Shape { organizers: 5, talks: 3, steps: 200 }, seed)
  expect_to_match_model(with_lookups(generated), seed)
}

// A run's totals, and each message and token with its time. What reads and lookups say is left out.
fn traffic(script: Script, seed: Int) -> (Totals, List<Text>) {
  start = Console.print.calls.size
  totals = run(script, seed, :messages)
  lines = Console.print.calls[start..].filter_map(call => {
    line = "{call.args.t}"
    if line.contains(" -> ") { return line }
    "{line[..9]} {try line.cut_text(", token ").1}"
  })

  (totals, lines)
}

test "a lookup takes the same time, messages and token as a read, whatever the faults" (seed: Int) {
  generated = chaos.generate(Shape { talks: 3, steps: 60 }, seed)
  expect traffic(with_lookups(generated), seed) == traffic(generated, seed)
}

// An edit that the printed story hasn't confirmed. `wish` reads like "keynote at 09:00".
data Unconfirmed { wish: Text, is_out: Bool = true }

test "each edit's fate is printed, and only an unconfirmed one is abandoned, whatever the faults" (
  seed: Int,
) {
  generated = chaos.generate(Shape { organizers: 5, steps: 200 }, seed)
  _ = run(with_lookups(generated), seed, each(Detail.story, Detail.messages))

  var unconfirmed = Map<Text, Unconfirmed>(), due: Text? = none
  for call in Console.print.calls {
    line = "{call.args.t}"
    if due.take() is some(abandonment) {
      expect line == abandonment
      continue
    }

    expect not line.contains(" abandons ")
    words = line.trim_suffix(" &").words().list()[1..]
    if words is [who, "at", _, "reads" | "looks" | "schedules" | "cancels", ..]
        and unconfirmed.swap_remove(who) is some(last) {
      due = "{line[..9]}    {who} abandons an unconfirmed edit: {last.wish}"
    }

    match words {
      [who, "at", _, "schedules", talk, ..] => unconfirmed[who] = Unconfirmed {
        wish: "{talk} at {words[5..].join(" ")}",
      }
      [who, "at", _, "cancels", talk] => unconfirmed[who] = Unconfirmed { wish: "{talk} canceled" }
      [who, "at", _, "retries"] => if edit unconfirmed.get(who) is some(last) { last.is_out = true }
      [_, "is", "behind,", _, _, _, who, "yet"]
        | [who, "got", "no", "answer", ..] => if edit unconfirmed.get(who) is some(last) {
          last.is_out = false
        }
      [_, "confirms", "to", who, ..] => expect unconfirmed.swap_remove(who) is not none
      else => {}
    }
  }

  expect due is none and not unconfirmed.any((_, last) => last.is_out)
}
