// The edits that stand in one slot. A confirmation names all of them, and there can be thousands.
// So they're kept in pages, which answers share with the journal and a reader can skip.
import ./program { Edit }
import ./token { Token }

const page_size = 256

// Where an edit is in a replica's logs.
pub data Place { origin: Size, at: Size }

// A page has the edits from one stretch of a log, by their positions in that log.
type Page = Frozen<Map<Size, Edit>>

// Each page is kept under the place where its stretch starts.
pub type Booking { pages: Map<Place, Page> }
  claim every start, page in @pages {
    every at, _ in page.value { page_of(Place { ..start, at }) == start }
  }

// Whether the booking has this edit, from this place in the logs.
pub spec fn has_at(booking: Booking, place: Place, change: Edit) -> Bool {
  booking.pages.get(page_of(place)) is some(page) and page.get(place.at) == change
}

pub spec fn books(booking: Booking, change: Edit) -> Bool {
  any place: Place { has_at(booking, place, change) }
}

fn page_of(place: Place) -> Place { Place { ..place, at: place.at - place.at % page_size } }

pub fn Booking.new() -> Booking {
  claim every change: Edit { not books(result, change) }

  Booking { pages: Map() }
}

pub fn Booking.size(self) -> Int {
  var size = 0
  for _, page in @pages { size += page.size }
  size
}

pub fn Booking.is_empty(self) -> Bool { @pages.is_empty() }

pub fn Booking.add(edit self, place: Place, change: Edit) {
  claim has_at(self, place, change)
  claim every other: Place {
    every held: Edit {
      has_at(self, other, held)
        == if other == place { held == change } else { has_at(old self, other, held) }
    }
  }

  edit page = @pages.get_or_insert_by(page_of(place), () => Frozen.of(Map<Size, Edit>()))
  page.edit_value(edits => { edits[place.at] = change })
}

pub fn Booking.remove(edit self, place: Place) {
  claim every other: Place {
    every held: Edit {
      has_at(self, other, held) == (other != place and has_at(old self, other, held))
    }
  }

  start = page_of(place)
  @pages[start].edit_value(edits => { _ = edits.swap_remove(place.at) })
  if @pages[start].is_empty() { @pages.swap_remove(start) }
}

// Whether two or more talks are here.
pub fn Booking.is_double(self) -> Bool {
  claim result == any change: Edit {
    books(self, change) and any other: Edit { books(self, other) and other.talk != change.talk }
  }

  prove every start, page in @pages {
    every at, change in page.value { has_at(self, Place { ..start, at }, change) }
  }

  @pages.any((_, page) => page.any((_, change) => @has_other_than(change.talk)))
}

fn Booking.has_other_than(self, talk: Str) -> Bool {
  claim result == any change: Edit { books(self, change) and change.talk != talk }

  prove every start, page in @pages {
    every at, change in page.value { has_at(self, Place { ..start, at }, change) }
  }

  @pages.any((_, page) => page.any((_, change) => change.talk != talk))
}

pub fn Booking.edits(self) -> List<Edit> {
  claim every change: Edit { result.has(change) == books(self, change) }

  @edits_after(Token {})
}

// The edits here that the token doesn't count.
pub fn Booking.edits_after(self, token: Token) -> List<Edit> {
  claim every change in result { books(self, change) }
  claim every place: Place {
    every change: Edit {
      if has_at(self, place, change) and place.at >= token.count(place.origin) {
        result.has(change)
      }
    }
  }

  var found = List<Edit>()
  for start, page in @pages {
    invariant every place: Place {
      every change: Edit {
        if has_at(self, place, change)
            and place.at >= token.count(place.origin)
            and not _rest.has(page_of(place)) {
          found.has(change)
        }
      }
    }

    prove every at, change in page.value { has_at(self, Place { ..start, at }, change) }
    counted = token.count(start.origin)
    if start.at + page_size > counted { found += edits_from(page, counted) }
  }

  found
}

fn edits_from(page: Page, first: Size) -> List<Edit> {
  claim every change in result {
    any _, held in page.value { held == change }
  }

  claim every at, change in page.value { at < first or result.has(change) }

  var found = List<Edit>()
  for at, change in page {
    if at >= first { found.push(change) }
  }

  found
}
