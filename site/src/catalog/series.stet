// The series, and the links that lead from one book to another.
import json { Json }
import ./books { Book }
import ./people { Detective }

pub table Series | title: Str             | author: Str    | about: Str {
  harbor         | "The Harbor Mysteries" | "Edith Carrow" | "Murder and bookkeeping in a fishing port."
  constable      | "The Constable Years"  | "Edith Carrow" | "Teague's first cases, on the night beat."
  night_train    | "The Night Train"      | "Samuel Dace"  | "Each case has to be closed by the last stop."
  tuner          | "The Tuner's Cases"    | "Mina Rostand" | "Crimes that are solved by listening."
}

pub Series is Json

pub table volumes(series: Series) -> List<Book> {
  :harbor      => [:salt_ledger, :bell_under_water, :pilots_widow, :low_tide, :last_ferry]
  :constable   => [:lamplighter, :wet_footprints, :whistle_in_the_fog]
  :night_train => [:empty_berth, :signal_at_danger, :snow_on_the_line, :midnight_connection]
  :tuner       => [:wolf_note, :eighty_seven_keys, :duet_for_strangers]
}

// A collection is in no series.
pub fn series_of(book: Book) -> Series? {
  claim every series: Series { (result == series) == volumes(series).has(book) }

  Series.all.first_where(series => volumes(series).has(book))
}

// This goes by how a series lists its volumes, and not by their years.
pub spec fn comes_before(first: Book, second: Book) -> Bool {
  any series: Series {
    volumes(series).find(first) is some(earlier)
      and volumes(series).find(second) is some(later)
      and earlier < later
  }
}

pub fn earlier_volumes(book: Book) -> List<Book> {
  claim every other: Book { result.has(other) == comes_before(other, book) }

  series = series_of(book) else return []
  volumes(series).filter(other => other.year < book.year)
}

pub fn sequels(book: Book) -> List<Book> {
  claim every other: Book { result.has(other) == comes_before(book, other) }

  series = series_of(book) else return []
  volumes(series).filter(other => other.year > book.year)
}

// A way into another series, by the first of its books that shares a detective with this one.
pub data Crossover { series: Series, key book: Book, shared: List<Detective> }

pub fn crossovers(from: Book) -> List<Crossover> {
  Series.all.filter(series => series_of(from) != series).filter_map(series => {
    book = try volumes(series).first_where(other => not shared_detectives(from, other).is_empty())
    some(Crossover { series, book, shared: shared_detectives(from, book) })
  })
}

pub fn shared_detectives(first: Book, second: Book) -> List<Detective> {
  first.detectives().filter(detective => second.detectives().has(detective))
}
