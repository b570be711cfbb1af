// What an organizer has seen, as much of it as their next edits have to carry.
import ./message { Answer }
import ./program { Edit, Stamp }
import ./token { Token }
import ./warnings { Told }

pub type Sightings {
  // For each talk, the edits that were seen and may not have been cleared yet.
  stamps: Map<Text, List<Stamp>> = Map(),
  told: Told = Map(),
}

pub fn Sightings.new() -> Sightings { Sightings {} }

pub fn Sightings.of_talk(self, talk: Str) -> List<Stamp> {
  if @stamps.get(talk) is some(stamps) { stamps } else { [] }
}

// Returns the edits that the answer names, though it can leave out some that were seen before.
//
// What has been cleared is forgotten. The token counts the edit that cleared it, so every replica
// that ever holds the organizer's next edit holds that one too.
pub fn Sightings.note(edit self, answer: Answer, token: Token) -> List<Edit> {
  var named = List<Edit>()
  match answer {
    :confirmed(made, later, warnings) => {
      @stamps.swap_remove(made.talk)
      named = warnings.news(@told)
      if later is some(standing) { named.push(standing) }
      for slot, _ in warnings.double_booked { @told[slot] = token }
    }
    :shown(program, warnings) => {
      @stamps.clear()
      named = program.latest.values() + warnings.overruled
    }
  }

  for change in named { add_stamp(edit @stamps, change) }
  named
}

fn add_stamp(edit stamps: Map<Text, List<Stamp>>, change: Edit) {
  if edit stamps.get(change.talk) is some(earlier) {
    earlier.push(change.stamp())
  } else {
    stamps[change.talk] = [change.stamp()]
  }
}
