// The screens that a listener can be at, and their addresses. An address is a fragment, so that the
// page needs nothing of its host.
import json { Json }
import ../catalog/books { Book }
import ./thread { Thread, all_threads }

pub type Place = next | plan | shelves | history | book(Book) | thread(Thread)
pub Place is Json

pub const all_places: List<Place> = [Place.next, Place.plan, Place.shelves, Place.history]
  + Book.all.map(book => Place.book(book))
  + all_threads.map(thread => Place.thread(thread))

pub fn Place.title(self) -> Text {
  match self {
    :next => "Hear next"
    :plan => "Your plan"
    :shelves => "All books"
    :history => "Your history"
    :book(book) => book.title()
    :thread(thread) => thread.title()
  }
}

pub fn Place.slug(self) -> Text {
  match self {
    :next => "next"
    :plan => "plan"
    :shelves => "books"
    :history => "history"
    :book(book) => "book-{book.name}"
    :thread(:detective(detective)) => "detective-{detective.name}"
    :thread(:narrator(narrator)) => "narrator-{narrator.name}"
    :thread(:series(series)) => "series-{series.name}"
  }
}

pub fn Place.address(self) -> Href { "#{@slug()}" }

// A place can be on the trail twice, so the address of a visit also says which stop it is.
pub fn Place.address_at(self, stop: Int) -> Href { "#{@slug()}.{stop}" }

pub data Address { place: Place, stop: Int? }

pub fn read_address(fragment: Str) -> Address? {
  if fragment.is_empty() { return Address { place: :next, stop: none } }
  (slug, stop) = fragment.cut('.')
  Address { place: try all_places.first_where(place => place.slug() == slug), stop: stop?.to_int() }
}

test "each place's address leads to it" {
  place = each(all_places)
  expect read_address("{place.address()}"[1..]) == Address { place, stop: none }
  expect read_address("{place.address_at(12)}"[1..]) == Address { place, stop: 12 }
}

expect read_address("book-moby_dick") is none
