// Checks a run against the spec's promises, from the outside. It sees only what organizers did and
// were told, and for warnings and lookups, which edits a replica held. It knows nothing of how
// replicas rank edits: here, one edit is later than another if it was made later in the run.
import ./booking { Booking }
import ./program { Edit, Program }
import ./token { Token }
import ./warnings { Told, Warnings }

part audit_ledger, audit_timeline

pub table Promise | broken: Str {
  own_edits       | "was not shown their own confirmed edit"
  never_older     | "was shown an older program than they had read"
  nothing_made_up | "was shown an edit that nobody made"
  not_forgotten   | "has forgotten a confirmed edit"
  agreement       | "disagrees with the first replica"
  every_warning   | "left out a warning"
  true_warnings   | "gave a false warning"
  true_lookups    | "gave a false answer to a lookup"
}

// `who` is an organizer's name, or a replica's. `subject` is a talk, or a double booking's slot.
pub data Violation { who: Text, promise: Promise, subject: Text }

pub type Audit {
  timeline: Timeline = Timeline {},
  ledgers: Map<Size, Ledger> = Map(),
  confirmed_to_anyone: Versions = Map(),
  confirmed_to: Map<Text, Versions> = Map(),
  read_by: Map<Text, Versions> = Map(),
  told: Map<Text, Told> = Map(),
}

pub fn Audit.new() -> Audit { Audit {} }

pub fn Audit.record_edit(edit self, change: Edit) { @timeline.record_edit(change) }

pub fn Audit.confirmed(edit self, organizer: Str, change: Edit) {
  position = @timeline.position_of(change) else panic("an edit is made before it's confirmed")
  raise(edit @confirmed_to_anyone, change.talk, position)
  raise(edit @confirmed_to.get_or_insert(organizer, Map()), change.talk, position)
}

// Being told of a later edit is like reading that one talk.
pub fn Audit.told_of(edit self, organizer: Str, later: Edit) -> List<Violation> {
  talk = later.talk
  position =
    @timeline.position_of(later) else return violations(organizer, :nothing_made_up, [talk])

  @timeline.record_sighting(organizer, position)
  var found = List<Violation>()
  if @confirmed_to.get(organizer)?.get(talk) is some(own) and position < own {
    found += violations(organizer, :own_edits, [talk])
  }

  edit already_read = @read_by.get_or_insert(organizer, Map())
  raise(edit already_read, talk, position)
  if position < already_read[talk] { found += violations(organizer, :never_older, [talk]) }
  found
}

// Being told that there's no such talk is like reading a program without it.
pub fn Audit.looked_up(edit self, organizer: Str, talk: Str, standing: Edit?) -> List<Violation> {
  if standing is some(change) { return @told_of(organizer, change) }

  var found = List<Violation>()
  if @confirmed_to.get(organizer)?.get(talk) is not none {
    found += violations(organizer, :own_edits, [talk])
  }

  if @read_by.get(organizer)?.get(talk) is not none {
    found += violations(organizer, :never_older, [talk])
  }

  found
}

// The organizer has had a confirmation or a lookup with these warnings and this token.
pub fn Audit.heeded(edit self, organizer: Str, warnings: Warnings, token: Token) {
  edit told = @told.get_or_insert(organizer, Map())
  news = warnings.news(told)
  warnings.tell(edit told, token)
  @named(organizer, news)
}

// Nothing may be shown afterward that's older than an edit that a warning named.
pub fn Audit.named(edit self, organizer: Str, edits: [Edit]) {
  edit already_read = @read_by.get_or_insert(organizer, Map())
  for change in edits {
    // That's a false warning, and was reported.
    position = @timeline.position_of(change) else continue
    raise(edit already_read, change.talk, position)
    @timeline.record_sighting(organizer, position)
  }
}

pub fn Audit.shown(edit self, organizer: Str, program: Program) -> List<Violation> {
  is_up_to_date = @note_read(organizer, program)
  already_read = @read_by[organizer]
  edit own = @confirmed_to.get_or_insert(organizer, Map())
  if is_up_to_date {
    return violations(organizer, :own_edits, talks_behind(already_read, own))
  }

  versions = @timeline.versions_in(program)
  made_up = program.latest.keys().filter(talk => not versions.has(talk))
  violations(organizer, :nothing_made_up, made_up)
    + violations(organizer, :own_edits, talks_behind(versions, own))
    + violations(organizer, :never_older, talks_behind(versions, already_read))
}

// Adds the program to what the organizer has read, and returns whether the two are then the same.
fn Audit.note_read(edit self, organizer: Str, program: Program) -> Bool {
  edit already_read = @read_by.get_or_insert(organizer, Map())
  var same = 0
  for talk, change in program.latest {
    // Most talks are as they were at the last read.
    if already_read.get(talk) is some(last) and @timeline.edit_at(last) == change {
      same += 1
    } else if @timeline.position_of(change) is some(position) {
      raise(edit already_read, talk, position)
      @timeline.record_sighting(organizer, position)
      if already_read[talk] == position { same += 1 }
    }
  }

  same == program.latest.size == already_read.size
}

// Checks one replica's program after the network has settled.
pub fn Audit.settled(self, replica: Str, program: Program, first: Program) -> List<Violation> {
  var talks = Set.of(first.latest.keys())
  talks.extend(program.latest.keys())
  different = talks.keys().filter(talk => program.latest.get(talk) != first.latest.get(talk))
  forgotten = talks_behind(@timeline.versions_in(program), @confirmed_to_anyone)
  violations(replica, :agreement, different) + violations(replica, :not_forgotten, forgotten)
}

fn violations(who: Str, promise: Promise, subjects: [Text]) -> List<Violation> {
  subjects.map(subject => Violation { who, promise, subject })
}
