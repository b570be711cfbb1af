// The edits that stand in one slot. A confirmation names all of them, and there can be thousands.
// So they're kept in pages, which answers share with the journal and a reader can skip.
import ./program { Edit }
import ./token { Token }

const page_size = 256

// Where an edit is in a replica's logs.
pub data Place { origin: Size, at: Size }

// A page has the edits from one stretch of a log, by their positions in that log.
type Page = Frozen<Map<Size, Edit>>

// Each page is kept under the place where its stretch starts.
pub type Booking { pages: Map<Place, Page> }

fn page_of(place: Place) -> Place { Place { ..place, at: place.at - place.at % page_size } }

pub fn Booking.new() -> Booking { Booking { pages: Map() } }

pub fn Booking.size(self) -> Int { @pages.map((_, page) => page.size).sum() }

pub fn Booking.add(edit self, place: Place, change: Edit) {
  edit page = @pages.get_or_insert_by(page_of(place), () => Frozen.of(Map<Size, Edit>()))
  page.edit_value(edits => { edits[place.at] = change })
}

pub fn Booking.remove(edit self, place: Place) {
  start = page_of(place)
  @pages[start].edit_value(edits => { _ = edits.swap_remove(place.at) })
  if @pages[start].is_empty() { @pages.swap_remove(start) }
}

pub fn Booking.has_other_than(self, talk: Str) -> Bool {
  @pages.any((_, page) => page.any((_, change) => change.talk != talk))
}

pub fn Booking.edits(self) -> List<Edit> { @edits_after(Token {}) }

// The edits here that the token doesn't count.
pub fn Booking.edits_after(self, token: Token) -> List<Edit> {
  var found = List<Edit>()
  for start, page in @pages {
    counted = token.count(start.origin)
    if start.at + page_size <= counted { continue }
    for at, change in page {
      if at >= counted { found.push(change) }
    }
  }

  found
}
