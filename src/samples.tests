// Builds the values that several modules' tests start from.
import ./booking { Booking, Place }
import ./journal { Journal, Logs }
import ./program { Edit, EditFields, Program }
import ./warnings { Warnings }

// An edit whose organizer had seen no other. With no slot, it's a cancellation.
pub fn edit_of(time: Int, organizer: Str, talk: Str, slot: Text?) -> Edit {
  Frozen.of(EditFields { time, organizer, talk, slot })
}

// Each of these four returns the same edit with one field changed.
pub fn dated(change: Edit, time: Int) -> Edit { Frozen.of(EditFields { ..change.value, time }) }

pub fn made_by(change: Edit, organizer: Str) -> Edit {
  Frozen.of(EditFields { ..change.value, organizer })
}

pub fn with_slot(change: Edit, slot: Text?) -> Edit {
  Frozen.of(EditFields { ..change.value, slot })
}

pub fn having_seen(change: Edit, earlier: Edit) -> Edit {
  Frozen.of(EditFields { ..change.value, seen: Frozen.of([earlier.stamp()]) })
}

pub fn program_of(edits: [Edit]) -> Program {
  var program = Program()
  for change in edits { program.apply(change) }
  program
}

pub fn journal_of(logs: Logs) -> Journal {
  var journal = Journal(logs.size)
  for origin, log in logs { journal.append(origin, log) }
  journal
}

// Warns of one double booking, whose edits follow one another in a log, starting at `first`.
pub fn double_booked(
  slot: Str,
  edits: [Edit],
  first: Place = Place { origin: 0, at: 0 },
) -> Warnings {
  var booking = Booking()
  for offset, change in edits {
    booking.add(Place { ..first, at: first.at + offset }, change)
  }

  Warnings { double_booked: Map.of_pairs([(copy slot, booking)]) }
}
