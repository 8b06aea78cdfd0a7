// The only file that knows how any story ends. Its table is private, so the rest of the page can
// get an ending only as a recap, for a listener who has already heard that story.
import ../catalog/books { Book }
import ../catalog/stories { Story, endings_told_in }
import ./history { History }
import ./spoilers { is_told_too_soon, prerequisites }

pub data Recap { key story: Story, ending: Text }

// Reminders of the earlier stories that this book takes for granted.
pub fn recaps_for(book: Book, history: History) -> List<Recap> {
  claim every recap in result {
    history.has_heard(recap.story) and ending_of(recap.story) == recap.ending
  }

  // She isn't refused a reminder of a story that she has heard.
  claim every story: Story {
    (any recap in result { recap.story == story })
      == (history.has_heard(story) and is_told_too_soon(story, book.stories()))
  }

  prove every track: Story {
    every told in endings_told_in(track) { ending_of(told) is not none }
  }

  earlier = prerequisites(book.stories())
  prove every story in earlier { ending_of(story) is not none }
  var recaps = List<Recap>()
  for at, story in earlier {
    invariant every done in earlier[..at] {
      if history.has_heard(done) and ending_of(done) is some(ending) {
        recaps.has(Recap { story: done, ending })
      }
    }

    if history.has_heard(story) and ending_of(story) is some(ending) {
      recaps.push(Recap { story, ending })
    }
  }

  recaps
}

table ending_of(story: Story) -> Text? {
  :salt_ledger       => "The harbormaster forged the weights, and drowned the clerk who noticed."
  :bell_under_water  => "The sexton sank the bell himself, and blackmailed the pilot into silence."
  :pilots_widow      => "The pilot was alive all along, and his wife had been hiding him."
  :low_tide          => "The magistrate altered the almanac, so that his brother would cross too late."
  :lamplighter       => "The lamplighter's daughter darkened the street to let a smuggler escape."
  :empty_berth       => "The passenger never existed. The conductor invented him to cover a theft."
  :snow_on_the_line  => "The nurse poisoned the cocoa, and the countess let her get away."
  :wolf_note         => "The cellist had glued the stolen will inside his own instrument."
  :eighty_seven_keys => "The accompanist hid the diamonds in the hollowed key, and then confessed."
  :herring_alibi     => "The twins had swapped boats, and the wrong one was arrested."
  else               => none
}
