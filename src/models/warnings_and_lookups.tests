// A slow model of the rules under "Warnings" and "Lookups" in README.md. It follows a run's printed
// story, and never looks at what an edit says that its organizer had seen.
import ../chaos { Shape }
import ../cluster { Cluster }
import ../program { Edit }
import ../script { Ask, Script, Step }
import ../simulation { play_watched }
import ./runs { counted_by, with_lookups }

// An edit is known by its time.
type Model {
  seen_by: Map<Text, Set<Int>> = Map(),
  seen_before: Map<Int, Set<Int>> = Map(),
  looking_for: Map<Text, Text> = Map(),
}

fn description(talk: Str, standing: read Edit?) -> Text {
  change = standing else return "it has no talk named {talk}"
  slot = change.slot else return "{talk} is canceled (by {change.organizer})"
  "{talk} is at {slot} (by {change.organizer})"
}

fn stands(change: Edit, held: [Edit]) -> Bool {
  not held.any(other => other.talk == change.talk and other.time > change.time)
}

fn Model.is_cleared(self, change: Edit, held: [Edit]) -> Bool {
  held.any(later => {
    later.talk == change.talk
      and later.time > change.time
      and (later.organizer == change.organizer
        or later.slot == change.slot
        or @seen_before[later.time].has(change.time))
  })
}

// Each warning's line, and the edits that it names.
fn Model.warnings(self, held: [Edit]) -> Map<Text, List<Edit>> {
  var found = Map<Text, List<Edit>>()
  standing = Set.of(held.filter(change => stands(change, held))).keys()
  for change in held {
    if not stands(change, held) and not @is_cleared(change, held) {
      place = change.slot.map(slot => "at {slot}") else "canceled"
      found["! overruled unseen: {change.talk} {place} (by {change.organizer})"] = [change]
    }

    slot = change.slot else continue
    sharing = standing.filter(other => other.slot == slot).sorted_by(other => other.talk[..])
    talks = sharing.map(other => "{other.talk} (by {other.organizer})")
    if sharing.size > 1 {
      found["! double-booked: {slot} has {talks.join(", ")}"] = sharing
    }
  }

  found
}

// Takes one line of the story, and returns the warnings that have to follow it.
fn Model.follow(edit self, line: Str, replicas: [Text], cluster: Cluster) -> List<Text> {
  words = line.words().list()
  time = words[0].trim_suffix("s").replace(".", "").to_int() else panic("a line has its time")
  held = counted_by(line.cut_text(", token [").1?.trim_suffix("]") else "", replicas, cluster)
  var warnings = @warnings(held), named = List<Edit>()
  organizer = match words[1..] {
    [who, "at", _, "schedules" | "cancels", ..] => {
      @seen_before[time] = copy @seen_by.get_or_insert(who, Set())
      who
    }
    [_, "shows", who, ..] => {
      named = held.filter(change => stands(change, held))
      who
    }
    [_, "tells", who, "that", ..] => {
      talk = @looking_for[copy who]
      warnings.retain((_, edits) => edits.any(change => change.talk == talk))
      named = held.filter(change => change.talk == talk and stands(change, held))
      expect line.contains(" that {description(talk, named.first())}, token [")
      who
    }
    [who, "at", _, "looks", "up", talk, ..] => {
      @looking_for[who] = talk
      return []
    }
    [_, "confirms", "to", who, "that", talk, tense, ..] => {
      warnings.retain((_, edits) => edits.any(change => change.talk == talk))
      if tense == "was" {
        named = held.filter(change => change.talk == talk and stands(change, held))
      }

      who
    }
    ["every", "replica", "agrees", ..] =>
      return @warnings(cluster.nodes[0].replica.journal.edits.keys()).keys().sorted()
    else => return []
  }

  for _, edits in warnings { named.extend(edits) }
  @seen_by.get_or_insert(organizer, Set()).extend(named.map(change => change.time))
  warnings.keys().sorted()
}

fn Model.check(edit self, lines: [Text], replicas: [Text], cluster: Cluster) {
  var due = List<Text>(), warned = List<Text>()
  for line in lines {
    if line.strip_prefix(" ".repeat(15)) is some(row) {
      if row.starts_with("! ") { warned.push(row) } else { expect warned.is_empty() }
      continue
    }

    expect warned == due
    warned.clear()
    due = @follow(line, replicas, cluster)
  }

  expect warned == due
}

// With only three slots, edits often collide and often agree.
fn crowded(step: Step) -> Step {
  :ask(ask) = step else return step
  :change(talk, some(slot)) = ask.deed else return step
  :ask(Ask { ..ask, deed: :change(talk, "{slot[6..]}") })
}

fn expect_to_match_model(generated: Script, seed: Int) {
  var model = Model {}
  steps = generated.steps.map(step => crowded(step))
  totals = play_watched(Script { ..generated, steps }, seed, (lines, cluster) => {
    model.check(lines, generated.replicas, cluster)
  })

  expect totals.violations == 0
}

test "every printed warning is due, and every one that's due is printed, whatever the faults" (
  seed: Int,
) {
  expect_to_match_model(chaos.generate(Shape { organizers: 5, talks: 3, steps: 200 }, seed), seed)
}

test "a printed lookup has its replica's talk and warnings, whatever the faults" (seed: Int) {
  generated = chaos.generate(Shape { organizers: 5, talks: 3, steps: 200 }, seed)
  expect_to_match_model(with_lookups(generated), seed)
}
