// What a replica warns organizers of.
import ./booking { Booking }
import ./program { Edit }
import ./token { Token }

pub data Warnings {
  // Each slot in which two or more talks stand.
  double_booked: Map<Text, Booking> = Map(),

  // Each edit that a later one has replaced, and that none has cleared.
  overruled: List<Edit> = [],
}

// For each slot, the token of the last answer that told one reader of its double booking.
pub type Told = Map<Text, Token>

// The edits that these warnings name, apart from those of a double booking that the reader knows
// of. An edit that stands now has stood ever since their token first counted it.
pub fn Warnings.news(self, told: Told) -> List<Edit> {
  var found = @overruled
  for slot, booking in @double_booked {
    found += if told.get(slot) is some(token) {
      booking.edits_after(token)
    } else {
      booking.edits()
    }
  }

  found
}
