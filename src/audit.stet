// Checks a run against the spec's promises, from the outside. It sees only what organizers did and
// were told, and for warnings and lookups, which edits a replica held. It knows nothing of how
// replicas rank edits: here, one edit is later than another if it was made later in the run.
import ./booking { Booking }
import ./message { Answer }
import ./program { Edit, Program }
import ./token { Token }
import ./warnings { KnownBookings, Warnings }

part audit_ledger, audit_organizer, audit_shortcuts, audit_timeline

pub table Promise | broken: Str {
  own_edits       | "was not shown their own confirmed edit"
  never_older     | "was shown an older program than they had read"
  nothing_made_up | "was shown an edit that nobody made"
  not_forgotten   | "has forgotten a confirmed edit"
  agreement       | "disagrees with the first replica"
  every_warning   | "left out a warning"
  true_warnings   | "gave a false warning"
  true_lookups    | "gave a false answer to a lookup"
}

// `who` is an organizer's name, or a replica's. `subject` is a talk, or a double booking's slot.
pub data Violation { who: Text, promise: Promise, subject: Text }

// What a replica's warnings have to cover. At a settle, that's the whole program.
pub type Scope = whole_program | one_talk(Str)

pub fn scope_of(answer: Answer) -> Scope {
  match answer {
    :shown(_, _) => :whole_program
    :looked_up(talk, _, _) => :one_talk(talk)
    :confirmed(change, _, _) => :one_talk(change.talk)
  }
}

pub type Audit {
  timeline: Timeline = Timeline {},
  organizers: Map<Text, Organizer> = Map(),
  ledgers: Map<Size, Ledger> = Map(),
  confirmed_to_anyone: Versions = Map(),
}

pub fn Audit.new() -> Audit { Audit {} }

pub fn Audit.record_edit(edit self, change: Edit) { @timeline.record_edit(change) }

// Checks an answer that has reached an organizer against their earlier ones, and then records it.
pub fn Audit.check_and_record_answer(
  edit self,
  name: Str,
  answer: Answer,
  token: Token,
) -> List<Violation> {
  edit organizer = @organizers.get_or_insert_by(name, () => Organizer { name })

  // This comes first, since a confirmation may not name an edit that's older than its own.
  if answer is :confirmed(change, _, _) {
    position = @timeline.position_of(change) else panic("an edit is made before it's confirmed")
    raise(edit @confirmed_to_anyone, change.talk, position)
    raise(edit organizer.confirmed, change.talk, position)
  }

  reading = organizer.reading_of(answer, @timeline)
  found = organizer.check(reading, @timeline)
  organizer.record_reading(reading, edit @timeline)
  organizer.record_warnings(answer, token, edit @timeline)
  found
}

// Moves a replica's ledger on to the edits that the token counts in its logs.
pub fn Audit.record_logs(edit self, id: Size, logs: [List<Edit>], token: Token) {
  @ledgers.get_or_insert_by(id, () => Ledger {}).follow(logs, token, @timeline)
}

// Checks that a lookup gives the edit of its talk that stands in ledger `id`, if there's one.
pub fn Audit.check_lookup(
  self,
  id: Size,
  replica: Str,
  talk: Str,
  given: Edit?,
) -> List<Violation> {
  @ledgers[id].check_lookup(replica, talk, given, @timeline)
}

// Checks that a replica's warnings are just those that are due in ledger `id`.
pub fn Audit.check_warnings(
  edit self,
  id: Size,
  replica: Str,
  warnings: Warnings,
  scope: Scope,
) -> List<Violation> {
  @ledgers[id].check_warnings(replica, warnings, scope, @timeline)
}

// Checks one replica's program after the network has settled.
pub fn Audit.check_settled(
  self,
  replica: Str,
  program: Program,
  first: Program,
) -> List<Violation> {
  var talks = Set.of(first.latest.keys())
  talks.extend(program.latest.keys())
  different = talks.keys().filter(talk => program.latest.get(talk) != first.latest.get(talk))
  forgotten = talks_behind(@timeline.versions_in(program), @confirmed_to_anyone)
  violations(replica, :agreement, different) + violations(replica, :not_forgotten, forgotten)
}

fn violations(who: Str, promise: Promise, subjects: [Text]) -> List<Violation> {
  subjects.map(subject => Violation { who, promise, subject })
}
