// A double booking can have thousands of talks, and be in thousands of answers. These are the two
// ways that the audit avoids going through all of its edits each time. Its size is always checked.
part of audit

// A double booking of up to this many talks is checked in full, whatever answer it's in.
const small_booking = 100

type CheckedBookings {
  // Each booking whose edits were all found to stand, until a talk enters or leaves its slot.
  found_right: Map<Text, Booking> = Map(),

  // For each slot, what the replica held when a confirmation or a lookup last had its booking.
  checked_up_to: Map<Text, Token> = Map(),
}

// The first shortcut misses nothing: the same booking of an unchanged slot is still right.
fn CheckedBookings.was_found_right(self, slot: Str, booking: Booking) -> Bool {
  @found_right.get(slot) == booking
}

fn CheckedBookings.record_right(edit self, slot: Str, booking: Booking) {
  @found_right[slot] = booking
}

fn CheckedBookings.slot_has_changed(edit self, slot: Str) { @found_right.swap_remove(slot) }

// The second checks less. Of a large booking in a confirmation or a lookup, it takes only the edits
// that have come since the last one. Otherwise, filling a slot would take hours.
fn CheckedBookings.edits_to_check(self, slot: Str, booking: Booking, scope: Scope) -> List<Edit> {
  if scope is :whole_program or booking.size() <= small_booking { return booking.edits() }
  token = @checked_up_to.get(slot) else return booking.edits()
  booking.edits_after(token)
}

fn CheckedBookings.record_progress(edit self, warnings: Warnings, held: Token) {
  for slot, _ in warnings.double_booked { @checked_up_to[slot] = held }
}
