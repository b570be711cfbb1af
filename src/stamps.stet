// The stamps that a device carries for its next edits, and which ones an answer lets it forget.
//
// A stamp can go once its edit has been cleared. The token counts the edit that cleared it, so
// every replica that ever holds the organizer's next edit holds that one too.
import ./program { Edit, Program, Stamp }

// Past this many stamps for a talk, searching them at each answer costs more than carrying them.
const worth_searching = 1000

// For each talk, the edits that were seen and may not have been cleared yet.
pub type Stamps = Map<Text, List<Stamp>>

pub spec fn has_stamp(stamps: Stamps, talk: Text, stamp: Stamp) -> Bool {
  stamps.get(talk) is some(listed) and listed.has(stamp)
}

// A read names every edit that hasn't been cleared, so those are all that's left to carry.
pub fn restamp_program(edit stamps: Stamps, program: Program, overruled: [Edit]) {
  keep_standing(edit stamps, program)
  add_stamps(edit stamps, overruled)
}

// A lookup or a confirmation does the same for its own talk. Its double booking names other talks
// too, but all that it shows of their pasts is that each edit cleared its own organizer's.
pub fn restamp_talk(edit stamps: Stamps, talk: Text, named: [Edit]) {
  stamps.swap_remove(talk)
  forget_superseded(edit stamps, named)
  add_stamps(edit stamps, named)
}

// Leaves each talk of the program with just its standing edit. Most have that from the last read.
fn keep_standing(edit stamps: Stamps, program: Program) {
  claim every talk: Text {
    every stamp: Stamp {
      has_stamp(stamps, talk, stamp)
        == if program.latest.get(talk) is some(standing) {
          stamp == standing.stamp()
        } else {
          has_stamp(old stamps, talk, stamp)
        }
    }
  }

  for talk, standing in program.latest {
    is_unchanged = stamps.get(talk) is some([(time, organizer)])
      and time == standing.time
      and organizer == standing.organizer
    if not is_unchanged { stamps[talk] = [standing.stamp()] }
  }
}

// Forgets the earlier stamps that each edit's own organizer has for its talk, which keeps a talk to
// about one stamp for each organizer. Past `worth_searching`, it forgets none. The talk's stamps
// then grow with every edit of it that's seen, until a read or an answer about that talk replaces
// them.
fn forget_superseded(edit stamps: Stamps, edits: [Edit]) {
  claim every talk: Text {
    every stamp: Stamp {
      if has_stamp(old stamps, talk, stamp) {
        has_stamp(stamps, talk, stamp) or any change in edits {
          change.talk == talk and change.organizer == stamp.1 and change.time > stamp.0
        }
      } else {
        not has_stamp(stamps, talk, stamp)
      }
    }
  }

  for change in edits {
    edit earlier = stamps.get(change.talk) else continue
    if earlier.size > worth_searching { continue }
    earlier.retain(((time, organizer)) => organizer != change.organizer or time >= change.time)
  }
}

fn add_stamps(edit stamps: Stamps, edits: [Edit]) {
  claim every talk: Text {
    every stamp: Stamp {
      has_stamp(stamps, talk, stamp)
        == (has_stamp(old stamps, talk, stamp)
          or any change in edits { change.talk == talk and change.stamp() == stamp })
    }
  }

  for change in edits {
    if edit stamps.get(change.talk) is some(earlier) {
      earlier.push(change.stamp())
    } else {
      stamps[change.talk] = [change.stamp()]
    }
  }
}
