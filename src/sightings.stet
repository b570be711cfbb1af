// What an organizer has seen, as much of it as their next edits have to carry.
import ./booking { Place }
import ./journal { Logs, extends, has_edit, holds, is_at }
import ./message { Answer, answers_name_only_what_is_held, is_answer_from, names }
import ./program { Details, Edit, Program, Stamp }
import ./token { Token }
import ./warnings { Told, are_due, is_booking_of, is_cleared, stands }

// Past this many stamps for a talk, searching them at each answer costs more than carrying them.
const worth_searching = 1000

pub type Sightings {
  // For each talk, the edits that were seen and may not have been cleared yet.
  stamps: Map<Text, List<Stamp>> = Map(),
  told: Told = Map(),

  // Every edit that was seen, and the logs that the last answer came from.
  pub readonly edits: ProofOnly<List<Edit>> = proof_only([]),
  pub readonly logs: ProofOnly<Logs> = proof_only([]),
}
  claim every change in @edits { has_edit(@logs, change) }

  // Nothing is carried that wasn't seen, and nothing is forgotten until it has been cleared.
  claim were_seen(@stamps, @edits)
  claim every change in @edits {
    has_stamp(@stamps, change.talk, change.stamp()) or is_cleared(change, @logs)
  }

  // What a later double booking can be spared repeating has been seen.
  claim are_told_of(@told, @edits, @logs)

spec fn has_stamp(stamps: Map<Text, List<Stamp>>, talk: Text, stamp: Stamp) -> Bool {
  stamps.get(talk) is some(listed) and listed.has(stamp)
}

spec fn were_seen(stamps: Map<Text, List<Stamp>>, edits: [Edit]) -> Bool {
  every talk: Text {
    every stamp: Stamp {
      if has_stamp(stamps, talk, stamp) {
        any change in edits { change.talk == talk and change.stamp() == stamp }
      }
    }
  }
}

spec fn are_told_of(told: Told, edits: [Edit], logs: [List<Edit>]) -> Bool {
  opaque
  every slot, token in told {
    holds(logs, token) and every place: Place {
      every change: Edit {
        if is_at(logs, place, change)
            and place.at < token.count(place.origin)
            and change.slot == slot
            and stands(change, logs) {
          edits.has(change)
        }
      }
    }
  }
}

// Whether the logs have all of the earlier ones. A new session's earlier ones are an empty list.
pub spec fn follows(logs: [List<Edit>], earlier: [List<Edit>]) -> Bool {
  earlier.is_empty() or extends(logs, earlier)
}

// Whether the edit is dated after all that was seen, and says what was seen of its talk.
pub spec fn carries(made: Edit, sightings: Sightings) -> Bool {
  (every change in sightings.edits { change.time < made.time }) and every stamp: Stamp {
    made.seen.has(stamp) == has_stamp(sightings.stamps, made.talk, stamp)
  }
}

pub fn Sightings.new() -> Sightings {
  claim result.edits.is_empty() and result.logs.is_empty()

  Sightings {}
}

pub fn Sightings.of_talk(self, talk: Str) -> List<Stamp> {
  if @stamps.get(talk) is some(stamps) { stamps } else { [] }
}

// Returns the edits that the answer names, though it can leave out some that were seen before.
//
// What has been cleared is forgotten. The token counts the edit that cleared it, so every replica
// that ever holds the organizer's next edit holds that one too.
pub fn Sightings.note(
  edit self,
  answer: Answer,
  token: Token,
  logs: ProofOnly<Logs>,
) -> List<Edit> {
  proved require is_answer_from(answer, logs) and follows(logs, @logs) and holds(logs, token)
  proved require if answer is :confirmed(made, _, _) { carries(made, self) }
  claim @edits == old @edits + result and identical(@logs, logs)
  claim every change in result { names(answer, change) }
  claim every change: Edit {
    if names(answer, change) { @edits.has(change) }
  }

  proof answers_name_only_what_is_held(answer, logs)
  proof told_stays(@told, @edits, @logs, logs)
  prove every change in @edits { has_edit(logs, change) }
  prove every change: Edit {
    if is_cleared(change, @logs) { is_cleared(change, logs) }
  }

  var named = List<Edit>()
  match answer {
    :looked_up(talk, given, warnings) | :confirmed(Details { talk, .. }, given, warnings) => {
      @stamps.swap_remove(talk)
      named = warnings.news(@told)
      forget_superseded(edit @stamps, named)
      if given is some(standing) { named.push(standing) }
      warnings.tell(edit @told, token)
      add_stamps(edit @stamps, named)
    }
    :shown(program, warnings) => {
      named = program.latest.values() + warnings.overruled
      keep_standing(edit @stamps, program)
      add_stamps(edit @stamps, warnings.overruled)
    }
  }

  prove every change in named { names(answer, change) }
  prove every change: Edit {
    if names(answer, change) { named.has(change) or @edits.has(change) }
  }

  prove every change in @edits {
    has_stamp(@stamps, change.talk, change.stamp()) or is_cleared(change, logs) or named.has(change)
  }

  prove are_told_of(@told, @edits + named, logs) by {
    if answer is :looked_up(talk, _, warnings) | :confirmed(Details { talk, .. }, _, warnings) {
      prove are_due(warnings, talk, logs)
      prove every slot, booking in warnings.double_booked { is_booking_of(booking, slot, logs) }
      prove every change: Edit {
        if stands(change, logs) and change.slot is some(slot) and warnings.double_booked.has(slot) {
          names(answer, change)
        }
      }
    }
  }

  @edits = proof_only(@edits + named)
  @logs = logs
  named
}

// A double booking doesn't say which older edits of its talks have been cleared. But each of these
// clears its own organizer's, so what's carried for a talk doesn't grow with every edit of it.
fn forget_superseded(edit stamps: Map<Text, List<Stamp>>, edits: [Edit]) {
  claim every talk: Text {
    every stamp: Stamp {
      if has_stamp(old stamps, talk, stamp) {
        has_stamp(stamps, talk, stamp) or any change in edits {
          change.talk == talk and change.organizer == stamp.1 and change.time > stamp.0
        }
      } else {
        not has_stamp(stamps, talk, stamp)
      }
    }
  }

  for change in edits {
    edit earlier = stamps.get(change.talk) else continue
    if earlier.size > worth_searching { continue }
    earlier.retain(((time, organizer)) => organizer != change.organizer or time >= change.time)
  }
}

// Leaves each talk of the program with just its standing edit. Most have that from the last read.
fn keep_standing(edit stamps: Map<Text, List<Stamp>>, program: Program) {
  claim every talk: Text {
    every stamp: Stamp {
      has_stamp(stamps, talk, stamp)
        == if program.latest.get(talk) is some(standing) {
          stamp == standing.stamp()
        } else {
          has_stamp(old stamps, talk, stamp)
        }
    }
  }

  for talk, standing in program.latest {
    is_unchanged = stamps.get(talk) is some([(time, organizer)])
      and time == standing.time
      and organizer == standing.organizer
    if not is_unchanged { stamps[talk] = [standing.stamp()] }
  }
}

fn add_stamps(edit stamps: Map<Text, List<Stamp>>, edits: [Edit]) {
  claim every talk: Text {
    every stamp: Stamp {
      has_stamp(stamps, talk, stamp)
        == (has_stamp(old stamps, talk, stamp)
          or any change in edits { change.talk == talk and change.stamp() == stamp })
    }
  }

  for change in edits {
    if edit stamps.get(change.talk) is some(earlier) {
      earlier.push(change.stamp())
    } else {
      stamps[change.talk] = [change.stamp()]
    }
  }
}

// An edit that stands now also stood when a token first counted it.
proof fn told_stays(told: Told, edits: [Edit], earlier: [List<Edit>], logs: [List<Edit>]) {
  require are_told_of(told, edits, earlier), follows(logs, earlier)
  claim are_told_of(told, edits, logs)
}
