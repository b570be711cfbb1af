// What a replica warns organizers of.
import ./booking { Booking, Place, books, has_at }
import ./journal { has_edit, is_at }
import ./program { Edit, clears }
import ./token { Token }

pub data Warnings {
  // Each slot in which two or more talks stand.
  double_booked: Map<Text, Booking> = Map(),

  // Each edit that a later one has replaced, and that none has cleared.
  overruled: List<Edit> = [],
}

// Whether this is the latest edit of its talk in the logs.
pub spec fn stands(change: Edit, logs: [List<Edit>]) -> Bool {
  has_edit(logs, change) and every other: Edit {
    if other.talk == change.talk and has_edit(logs, other) { not other.replaces(change) }
  }
}

pub spec fn is_cleared(change: Edit, logs: [List<Edit>]) -> Bool {
  any later: Edit { has_edit(logs, later) and clears(later, change) }
}

pub spec fn is_overruled_unseen(change: Edit, logs: [List<Edit>]) -> Bool {
  has_edit(logs, change) and not stands(change, logs) and not is_cleared(change, logs)
}

// Whether this edit stands in a slot in which another talk stands too.
pub spec fn is_double_booked(change: Edit, logs: [List<Edit>]) -> Bool {
  stands(change, logs) and change.slot is not none and any other: Edit {
    stands(other, logs) and other.slot == change.slot and other.talk != change.talk
  }
}

// Whether the booking has just the edits that stand in the slot, at their places in the logs.
pub spec fn is_booking_of(booking: Booking, slot: Text, logs: [List<Edit>]) -> Bool {
  (every change: Edit {
    books(booking, change) == (stands(change, logs) and change.slot == slot)
  })
    and every place: Place {
      every change: Edit {
        if has_at(booking, place, change) { is_at(logs, place, change) }
      }
    }
}

// Whether these are just the warnings that the logs call for, about one talk or else about all.
pub spec fn are_due(warnings: Warnings, about: Text?, logs: [List<Edit>]) -> Bool {
  opaque
  (every change: Edit {
    warnings.overruled.has(change)
      == (is_about(change, about) and is_overruled_unseen(change, logs))
  })
    and (every slot: Text {
      warnings.double_booked.has(slot) == any change: Edit {
        is_about(change, about) and change.slot == slot and is_double_booked(change, logs)
      }
    })
    and every slot, booking in warnings.double_booked { is_booking_of(booking, slot, logs) }
}

spec fn is_about(change: Edit, about: Text?) -> Bool { about is none or about == change.talk }

pub spec fn say_the_same(a: Warnings, b: Warnings) -> Bool {
  (every change: Edit { a.overruled.has(change) == b.overruled.has(change) })
    and (every slot: Text { a.double_booked.has(slot) == b.double_booked.has(slot) })
    and every slot, booking in a.double_booked {
      every change: Edit {
        books(booking, change) == books(b.double_booked[slot], change)
      }
    }
}

// Whether a warning names this edit.
pub spec fn warns_of(warnings: Warnings, change: Edit) -> Bool {
  warnings.overruled.has(change)
    or any _, booking in warnings.double_booked { books(booking, change) }
}

// Lets a reader skip the part of a double booking that they know, which can be thousands of talks.
// For each slot, it has the token of an earlier answer that gave them that slot's double booking.
pub type KnownBookings = Map<Text, Token>

// The edits that these warnings name, apart from those of a double booking that the reader knows
// of. An edit that stands now has stood ever since their token first counted it.
pub fn Warnings.edits_skipping_known(self, known: KnownBookings) -> List<Edit> {
  claim every change in result { warns_of(self, change) }
  claim every change in @overruled { result.has(change) }
  claim every slot, booking in @double_booked {
    every place: Place {
      every change: Edit {
        if has_at(booking, place, change) {
          result.has(change)
            or (known.get(slot) is some(token) and place.at < token.count(place.origin))
        }
      }
    }
  }

  var found = @overruled
  for slot, booking in @double_booked {
    found += if known.get(slot) is some(token) {
      booking.edits_after(token)
    } else {
      booking.edits()
    }
  }

  found
}

// Records that the reader has been told of these double bookings, in an answer with this token.
pub fn Warnings.mark_bookings_known(self, edit known: KnownBookings, token: Token) {
  claim every slot: Text {
    known.get(slot) == if @double_booked.has(slot) { some(token) } else { (old known).get(slot) }
  }

  for slot, _ in @double_booked { known[slot] = token }
}
