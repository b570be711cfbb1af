// What an organizer has seen, as much of it as their next edits have to carry.
import ./booking { Place }
import ./journal { Logs, extends, has_edit, holds, is_at }
import ./message { Answer, answers_name_only_what_is_held, is_answer_from, names }
import ./program { Edit, EditFields, Program, Stamp }
import ./stamps { Stamps, has_stamp, restamp_program, restamp_talk }
import ./token { Token }
import ./warnings { KnownBookings, are_due, is_booking_of, is_cleared, stands }

pub type Sightings {
  stamps: Stamps = Map(),
  known_bookings: KnownBookings = Map(),

  // Every edit that was seen, and the logs that the last answer came from.
  pub readonly edits: ProofOnly<List<Edit>> = proof_only([]),
  pub readonly logs: ProofOnly<Logs> = proof_only([]),
}
  claim every change in @edits { has_edit(@logs, change) }

  // Nothing is carried that wasn't seen, and nothing is forgotten until it has been cleared.
  claim were_seen(@stamps, @edits)
  claim every change in @edits {
    has_stamp(@stamps, change.talk, change.stamp()) or is_cleared(change, @logs)
  }

  // Whatever would be skipped in a double booking has been seen.
  claim are_known(@known_bookings, @edits, @logs)

spec fn were_seen(stamps: Stamps, edits: [Edit]) -> Bool {
  every talk: Text {
    every stamp: Stamp {
      if has_stamp(stamps, talk, stamp) {
        any change in edits { change.talk == talk and change.stamp() == stamp }
      }
    }
  }
}

spec fn are_known(known: KnownBookings, edits: [Edit], logs: [List<Edit>]) -> Bool {
  opaque
  every slot, token in known {
    holds(logs, token) and every place: Place {
      every change: Edit {
        if is_at(logs, place, change)
            and place.at < token.count(place.origin)
            and change.slot == slot
            and stands(change, logs) {
          edits.has(change)
        }
      }
    }
  }
}

// Whether the logs have all of the earlier ones. A new session's earlier ones are an empty list.
pub spec fn follows(logs: [List<Edit>], earlier: [List<Edit>]) -> Bool {
  earlier.is_empty() or extends(logs, earlier)
}

// Whether the edit is dated after all that was seen, and says what was seen of its talk.
pub spec fn carries(made: Edit, sightings: Sightings) -> Bool {
  (every change in sightings.edits { change.time < made.time }) and every stamp: Stamp {
    made.seen.has(stamp) == has_stamp(sightings.stamps, made.talk, stamp)
  }
}

pub fn Sightings.new() -> Sightings {
  claim result.edits.is_empty() and result.logs.is_empty()

  Sightings {}
}

pub fn Sightings.of_talk(self, talk: Str) -> List<Stamp> {
  if @stamps.get(talk) is some(stamps) { stamps } else { [] }
}

// Returns the edits that the answer names, though it can leave out some that were seen before.
pub fn Sightings.note(
  edit self,
  answer: Answer,
  token: Token,
  logs: ProofOnly<Logs>,
) -> List<Edit> {
  proved require is_answer_from(answer, logs) and follows(logs, @logs) and holds(logs, token)
  proved require if answer is :confirmed(made, _, _) { carries(made, self) }
  claim @edits == old @edits + result and identical(@logs, logs)
  claim every change in result { names(answer, change) }
  claim every change: Edit {
    if names(answer, change) { @edits.has(change) }
  }

  named = take_in(edit @stamps, edit @known_bookings, answer, token)

  proof answers_name_only_what_is_held(answer, logs)
  proof bookings_stay_known(old @known_bookings, @edits, @logs, logs)
  proof what_is_left_out_is_cleared(old self, answer, logs)
  prove every change in @edits { has_edit(logs, change) }
  prove every change: Edit {
    if is_cleared(change, @logs) { is_cleared(change, logs) }
  }

  prove every change in named { names(answer, change) }
  prove every change: Edit {
    if names(answer, change) { named.has(change) or @edits.has(change) }
  }

  // This is why a stamp can go once a later edit by the same organizer has been named.
  prove every later in named {
    every change: Edit {
      if change.talk == later.talk
          and change.organizer == later.organizer
          and change.time < later.time {
        is_cleared(change, logs)
      }
    }
  }

  prove every change in @edits {
    has_stamp(@stamps, change.talk, change.stamp()) or is_cleared(change, logs) or named.has(change)
  }

  prove are_known(@known_bookings, @edits + named, logs) by {
    if answer is :looked_up(talk, _, warnings) | :confirmed(EditFields { talk, .. }, _, warnings) {
      prove are_due(warnings, talk, logs)
      prove every slot, booking in warnings.double_booked { is_booking_of(booking, slot, logs) }
      prove every change: Edit {
        if stands(change, logs) and change.slot is some(slot) and warnings.double_booked.has(slot) {
          names(answer, change)
        }
      }
    }
  }

  @edits = proof_only(@edits + named)
  @logs = logs
  named
}

// All that `note` does at run time. The rest of it is proof.
fn take_in(
  edit stamps: Stamps,
  edit known: KnownBookings,
  answer: Answer,
  token: Token,
) -> List<Edit> {
  match answer {
    // A read's program has every edit of its double bookings, so it has no use for `known`. It
    // doesn't update it either, which would cost a token for each slot at every read. The older
    // tokens are still true, and only mean that a later answer skips less than it could.
    :shown(program, warnings) => {
      restamp_program(edit stamps, program, warnings.overruled)
      program.latest.values() + warnings.overruled
    }
    :looked_up(talk, given, warnings) | :confirmed(EditFields { talk, .. }, given, warnings) => {
      var named = warnings.edits_skipping_known(known)
      if given is some(standing) { named.push(standing) }
      warnings.mark_bookings_known(edit known, token)
      restamp_talk(edit stamps, talk, named)
      named
    }
  }
}

// This is why an answer can replace the stamps of the talks that it's about.
proof fn what_is_left_out_is_cleared(sightings: Sightings, answer: Answer, logs: [List<Edit>]) {
  require is_answer_from(answer, logs), follows(logs, sightings.logs)
  require if answer is :confirmed(made, _, _) { carries(made, sightings) }
  claim every change in sightings.edits {
    is_cleared(change, logs) or match answer {
      :shown(program, warnings) =>
        program.latest.get(change.talk) == change or warnings.overruled.has(change)
      :looked_up(talk, given, warnings) | :confirmed(EditFields { talk, .. }, given, warnings) =>
        change.talk != talk or given == change or warnings.overruled.has(change)
    }
  }
}

// An edit that stands now also stood when a token first counted it.
proof fn bookings_stay_known(
  known: KnownBookings,
  edits: [Edit],
  earlier: [List<Edit>],
  logs: [List<Edit>],
) {
  require are_known(known, edits, earlier), follows(logs, earlier)
  claim are_known(known, edits, logs)
}
