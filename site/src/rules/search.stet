// Finds a place by a few words of its name.
import text_search
import ../catalog/books { best_edition }
import ../catalog/stories { Story }
import ./history { Entry }
import ./place { Place, all_places }

pub const no_match = "Nothing in the catalog has that name."

pub data Match { label: Text, place: Place }

pub fn places_matching(typed: Str) -> List<Match> {
  wanted = without_apostrophes(typed)
  index().filter(entry => {
    wanted.split(' ').all(word => text_search.contains(without_apostrophes(entry.label), word))
  })
}

// A short story has no screen of its own, so it leads to a collection that has it.
fn index() -> List<Match> {
  short_stories = Story.all.filter(story => Entry.for_story(story) is :story(_))
  all_places.filter_map(entry_for) + short_stories.map(story => {
    collection = best_edition(story)
    Match { label: "{story.title}, a story in {collection.title()}", place: :book(collection) }
  })
}

fn entry_for(place: Place) -> Match? {
  match place {
    :book(book) => Match { label: book.title(), place }
    :thread(thread) => Match { label: "{thread.title()}, {thread.kind().lower_ascii()}", place }
    :next | :plan | :shelves | :history => none
  }
}

// An apostrophe can't be heard, and a phone types a curly one.
fn without_apostrophes(text: Str) -> Text { text.replace("'", "").replace("’", "") }

test "case, apostrophes and the order of the words don't matter" {
  typed = each("pilots", "PILOT’S", " widow  pilot ")
  expect places_matching(typed).map(it => it.place) == [Place.book(:pilots_widow)]
}

expect places_matching("ruth").map(it => it.label) == ["Ruth Adeyemi, narrator"]
