// What one organizer has been told so far, and the promises that their next answer has to keep.
part of audit

type Organizer {
  name: Text,

  // The newest edit of each talk that was confirmed to them, and the newest that they've seen.
  confirmed: Versions = Map(),
  seen: Versions = Map(),
  known_bookings: KnownBookings = Map(),
}

// What an answer says of the program, in the same form for a read, a lookup and a confirmation.
type Reading {
  // The positions of the edits that it gives as standing.
  given: List<Int> = [],

  // The talks that it has no edit of, and those for which it gives one that nobody made.
  lacking: Set<Text> = Set(),
  made_up: Set<Text> = Set(),
}

fn Organizer.check(self, reading: Reading, timeline: Timeline) -> List<Violation> {
  violations(@name, :nothing_made_up, reading.made_up.keys())
    + violations(@name, :own_edits, reading.talks_older_than(@confirmed, timeline))
    + violations(@name, :never_older, reading.talks_older_than(@seen, timeline))
}

// Having no edit of a talk is older than having any.
fn Reading.talks_older_than(self, required: Versions, timeline: Timeline) -> List<Text> {
  var talks = @lacking.filter(talk => required.has(talk))
  for position in @given {
    talk = timeline.edit_at(position).talk
    if required.get(talk) is some(lowest) and position < lowest { talks.add(talk) }
  }

  talks.keys()
}

fn Organizer.reading_of(self, answer: Answer, timeline: Timeline) -> Reading {
  match answer {
    :shown(program, _) => @reading_of_program(program, timeline)
    :looked_up(_, some(standing), _) | :confirmed(_, some(standing), _) =>
      reading_of_edit(standing, timeline)
    :looked_up(talk, none, _) => Reading { lacking: Set.of([talk]) }
    :confirmed(_, none, _) => Reading {}
  }
}

fn reading_of_edit(standing: Edit, timeline: Timeline) -> Reading {
  position = timeline.position_of(standing) else return Reading { made_up: Set.of([standing.talk]) }
  Reading { given: [position] }
}

// A program speaks of every talk, but most are just as the organizer last saw them. Those are left
// out, unless a newer edit has been confirmed, since they can't break a promise or add a sighting.
fn Organizer.reading_of_program(self, program: Program, timeline: Timeline) -> Reading {
  var reading = Reading {}, missing_count = @seen.size
  for talk, standing in program.latest {
    if @seen.get(talk) is some(last) {
      missing_count -= 1
      if timeline.edit_at(last) == standing { continue }
    }

    reading.add(talk, standing, timeline)
  }

  if missing_count > 0 {
    for talk, _ in @seen {
      if not program.latest.has(talk) { reading.lacking.add(talk) }
    }
  }

  for talk in talks_behind(@seen, @confirmed) {
    standing = program.latest.get(talk)
    was_left_out =
      standing is none or (@seen.get(talk) is some(last) and standing == timeline.edit_at(last))
    if was_left_out { reading.add(talk, standing, timeline) }
  }

  reading
}

// A program that has a made-up edit of a talk also lacks the real one.
fn Reading.add(edit self, talk: Str, standing: read Edit?, timeline: Timeline) {
  if standing is some(change) {
    if timeline.position_of(change) is some(position) { return @given.push(position) }
    @made_up.add(talk)
  }

  @lacking.add(talk)
}

fn Organizer.record_reading(edit self, reading: Reading, edit timeline: Timeline) {
  for position in reading.given { @record_sighting(position, edit timeline) }
}

fn Organizer.record_warnings(edit self, answer: Answer, token: Token, edit timeline: Timeline) {
  named = match answer {
    // A read's double bookings only name edits that are in its program.
    :shown(_, warnings) => warnings.overruled
    :looked_up(_, _, warnings) | :confirmed(_, _, warnings) => {
      unknown = warnings.edits_skipping_known(@known_bookings)
      warnings.mark_bookings_known(edit @known_bookings, token)
      unknown
    }
  }

  for change in named {
    // A warning of an edit that nobody made was reported when it was sent.
    if timeline.position_of(change) is some(position) { @record_sighting(position, edit timeline) }
  }
}

fn Organizer.record_sighting(edit self, position: Int, edit timeline: Timeline) {
  raise(edit @seen, timeline.edit_at(position).talk, position)
  timeline.record_sighting(@name, position)
}
