// The books on the shelf, what's inside each, and which have been recorded.
import json { Json }
import ./people { Detective, Narrator }
import ./stories { Story }

pub type Contents = novel(Story) | collection(Collection)
pub type Audio = recorded(narrators: List<Narrator>, minutes: Int) | missing(Absence)

// Why a book has no recording.
pub table Absence | explanation: Str {
  tapes_lost      | "The master tapes were lost in a flood, so it's only in braille and print."
  too_short       | "It was thought too short to record by itself."
  no_rights       | "The publisher hasn't released the audio rights."
  in_studio       | "It's in the studio now."
}

// The stories are in the order in which they're read.
pub table Collection | title: Str            | stories: [Story] {
  small_catches      | "Small Catches"       | [:herring_alibi, :borrowed_oar, :customs_house]
  left_luggage       | "Left Luggage"        | [:wrong_hat, :snow_on_the_line, :ticket_for_the_dog]
  table_for_three    | "A Table for Three"   | [:customs_house, :metronome, :herring_alibi, :fourth_chair]
  winter_casebook    | "The Winter Casebook" | [:borrowed_oar, :metronome, :frozen_buoy]
}

// The books are in the order in which they were published.
pub table Book        | year: Int | contents: Contents            | audio: Audio {
  salt_ledger         | 1984      | :novel(:salt_ledger)          | :recorded([:adeyemi], 490)
  bell_under_water    | 1986      | :novel(:bell_under_water)     | :missing(:tapes_lost)
  empty_berth         | 1987      | :novel(:empty_berth)          | :recorded([:varga], 405)
  pilots_widow        | 1988      | :novel(:pilots_widow)         | :recorded([:adeyemi], 545)
  wolf_note           | 1989      | :novel(:wolf_note)            | :recorded([:sato], 420)
  signal_at_danger    | 1990      | :novel(:signal_at_danger)     | :recorded([:varga, :adeyemi], 515)
  low_tide            | 1991      | :novel(:low_tide)             | :recorded([:adeyemi], 560)
  lamplighter         | 1992      | :novel(:lamplighter)          | :recorded([:brandt], 375)
  eighty_seven_keys   | 1993      | :novel(:eighty_seven_keys)    | :recorded([:sato], 450)
  small_catches       | 1993      | :collection(:small_catches)   | :recorded([:brandt], 170)
  snow_on_the_line    | 1994      | :novel(:snow_on_the_line)     | :missing(:too_short)
  wet_footprints      | 1995      | :novel(:wet_footprints)       | :recorded([:brandt], 400)
  left_luggage        | 1996      | :collection(:left_luggage)    | :recorded([:varga], 285)
  midnight_connection | 1997      | :novel(:midnight_connection)  | :recorded([:varga], 530)
  duet_for_strangers  | 1998      | :novel(:duet_for_strangers)   | :recorded([:sato, :adeyemi], 580)
  last_ferry          | 1999      | :novel(:last_ferry)           | :recorded([:brandt], 661)
  table_for_three     | 2000      | :collection(:table_for_three) | :recorded([:sato, :varga], 235)
  winter_casebook     | 2001      | :collection(:winter_casebook) | :missing(:no_rights)
  whistle_in_the_fog  | 2003      | :novel(:whistle_in_the_fog)   | :missing(:in_studio)
}

pub Book is Json

pub fn Book.title(self) -> Text {
  match @contents {
    :novel(story) => story.title
    :collection(collection) => collection.title
  }
}

pub fn Book.stories(self) -> List<Story> {
  match @contents {
    :novel(story) => [story]
    :collection(collection) => collection.stories
  }
}

pub fn Book.is_collection(self) -> Bool { @contents is :collection(_) }

pub fn Book.is_recorded(self) -> Bool { @audio is :recorded(_, _) }

pub fn Book.narrators(self) -> List<Narrator> {
  match @audio {
    :recorded(narrators, _) => narrators
    :missing(_) => []
  }
}

pub fn Book.minutes(self) -> Int {
  match @audio {
    :recorded(_, minutes) => minutes
    :missing(_) => 0
  }
}

// Everyone who investigates in this book, in order of appearance.
pub fn Book.detectives(self) -> List<Detective> {
  Set.of(@stories().flat_map(story => story.detectives.list())).keys()
}

pub spec fn is_as_published(books: [Book]) -> Bool {
  every later in 0..books.size {
    every earlier in 0..later { Int(books[earlier]) < Int(books[later]) }
  }
}

pub fn books_holding(story: Story) -> List<Book> {
  Book.all.filter(book => book.stories().has(story))
}

pub fn recordings_of(story: Story) -> List<Book> {
  claim every book: Book {
    result.has(book) == (book.is_recorded() and book.stories().has(story))
  }

  books_holding(story).filter(book => book.is_recorded())
}

pub fn recordings_of_any(wanted: [Story]) -> List<Book> {
  claim every book: Book {
    result.has(book) == (book.is_recorded() and any story in wanted { book.stories().has(story) })
  }

  wanted.flat_map(recordings_of)
}

// The book in which a story first came out.
pub fn first_edition(story: Story) -> Book {
  books_holding(story).first() else panic("every story is in a book")
}

// Where to send someone for a story, which is to a recording if there is one.
pub fn best_edition(story: Story) -> Book { recordings_of(story).first() else first_edition(story) }

pub fn shared_stories(first: Book, second: Book) -> List<Story> {
  first.stories().filter(story => second.stories().has(story))
}
