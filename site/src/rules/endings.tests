import ../catalog/blurbs { blurb }
import ../catalog/stories { endings_told_in }
import ./spoilers { warning_for }

test "every story that another gives away has a recap" {
  book = each(Book.all)
  everything = History.of(Book.all)
  expect recaps_for(book, everything).map(recap => recap.story) == prerequisites(book.stories())
}

test "a recap leaves out the stories that haven't been heard" {
  expect recaps_for(:last_ferry, History.of([:low_tide])).map(recap => recap.story) == [:low_tide]
}

test "outside its titles, no warning has a word of five letters or more from any ending" {
  book = each(Book.all)
  var warning = warning_for(book, History()) else return
  for story in Story.all { warning = warning.replace(story.title, "") }
  for ending in Story.all.filter_map(ending_of) {
    expect words_of(ending).all(word => word.size < 5 or not warning.contains(word))
  }
}

test "no blurb has a word of six letters or more from an ending that its book gives away" {
  book = each(Book.all)
  for ending in book.stories().flat_map(endings_told_in).filter_map(ending_of) {
    expect words_of(ending).all(word => word.size < 6 or not blurb(book).contains(word))
  }
}

fn words_of(ending: Str) -> List<Text> {
  ending.replace(",", "").replace(".", "").split(' ').list().map(word => Text(word))
}

// The stories from whose endings `text` has three words in a row, so that part of one counts too.
pub fn endings_in(text: Str) -> List<Story> {
  plain = text.lower_ascii().replace(",", "")
  Story.all.filter(story => telling_phrases[Int(story)].any(phrase => plain.contains(phrase)))
}

const telling_phrases: List<List<Text>> = Story.all.map(story => {
  words = words_of((ending_of(story) else "").lower_ascii())
  List.filled_by(max(0, words.size - 2), at => words[at..at + 3].join(" "))
})

test "each ending is noticed, whole or in part, and isn't taken for another" {
  story = each(Story.all)
  ending = ending_of(story) else return
  expect endings_in(ending) == [story]
  expect endings_in("They say {ending[ending.size / 2..]}") == [story]
}
