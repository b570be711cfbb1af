import ./samples { edit_of }

fn talk_at(place: Place) -> Edit {
  edit_of(place.at, "ann", "{place.origin}/{place.at}", "09:00")
}

// These are on both sides of the edges of pages.
table Position | at: Size {
  first        | 0
  second       | 1
  end_of_page  | 255
  next_page    | 256
  end_of_next  | 511
  far          | 1000
}

test "a booking agrees with a plain set, and a copy of it doesn't change" (
  toggles: List<(Bool, Position)>,
  counts: [Position; 2],
) {
  var booking = Booking(), model = Set<Place>()
  token = Token { counts: counts.map(count => count.at) }
  for (is_second_log, position) in toggles {
    place = Place { origin: if is_second_log { 1 } else { 0 }, at: position.at }
    snapshot = copy booking
    before = booking.edits()
    if model.swap_remove(place) {
      booking.remove(place)
    } else {
      model.add(place)
      booking.add(place, talk_at(place))
    }

    expect snapshot.edits() == before
    expect booking.size() == model.size == booking.edits().size
    expect booking.is_double() == (model.size > 1)
    expect booking.has_other_than(talk_at(place).talk) == model.any(other => other != place)

    uncounted = model.filter(held => held.at >= token.count(held.origin))
    expect Set.of(booking.edits_after(token)) == Set.of(uncounted.map(held => talk_at(held)))
  }
}
