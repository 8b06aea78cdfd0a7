import ../catalog/stories { endings_told_in }
import ./aside { Aside }
import ./history { Entry }
import ./plan { plan_for }
import ./samples { follower_of, having_marked, history_of }
import ./suggestion { Suggestion, suggest }
import ./thread { Thread, all_threads }

// The suggested book, and the number of the story that she's sent to.
fn sent_to(thread: Thread, marked: [Entry], unwanted: [Book] = []) -> (Book, Int?) {
  listener = Listener { history: history_of(marked), following: thread, aside: Aside.of(unwanted) }
  next = suggest(listener) else panic("she has caught up")
  (next.leg.book, next.skip?.number)
}

fn books(finished: [Book]) -> List<Entry> { finished.map(book => Entry.book(book)) }

test "a book of one story has nothing to skip" {
  expect sent_to(:detective(:teague), []) == (:salt_ledger, none)
}

test "she skips to her detective's first story that she hasn't heard" {
  others = Book.all.filter(book => book != :table_for_three)
  expect sent_to(:detective(:teague), [], unwanted: others) == (:table_for_three, none)
  expect sent_to(:detective(:lark), [], unwanted: others) == (:table_for_three, 2)
  expect sent_to(:detective(:obi), [:story(:herring_alibi)], unwanted: others)
    == (:table_for_three, 4)
  expect sent_to(:detective(:teague), [:story(:customs_house)], unwanted: others)
    == (:table_for_three, 3)
}

test "a narrator's stories all count, unless she has heard them" {
  heard = books([:empty_berth, :signal_at_danger])
  expect sent_to(:narrator(:varga), heard) == (:left_luggage, none)
  expect sent_to(:narrator(:varga), heard + [:story(:wrong_hat)]) == (:left_luggage, 2)
  expect sent_to(:narrator(:varga), heard + [:story(:wrong_hat), :book(:snow_on_the_line)])
    == (:left_luggage, 3)
}

test "she isn't told to skip a story that another book gives away, even if she has given it up" {
  heard = books([:empty_berth, :signal_at_danger])
  expect sent_to(:narrator(:varga), heard + [:story(:wrong_hat)], unwanted: [:snow_on_the_line])
    == (:left_luggage, none)
  others = Book.all.filter(book => book != :table_for_three)
  expect sent_to(:detective(:obi), [], unwanted: others) == (:table_for_three, none)
}

test "a stand-in is there for the missing volume, whatever else is new in it" {
  expect sent_to(:series(:night_train), books([:empty_berth, :signal_at_danger]))
    == (:left_luggage, 2)
}

test "a detour is there for the story that would be spoiled, and not for what she follows" {
  heard = books([:wolf_note, :eighty_seven_keys, :duet_for_strangers])
  expect sent_to(:detective(:lark), heard) == (:left_luggage, 2)
  expect sent_to(:narrator(:sato), heard) == (:small_catches, none)
}

test "she isn't told to skip The Herring Alibi unheard, even if she has heard what gives it away" {
  others = Book.all.filter(book => book != :small_catches)
  expect sent_to(:detective(:baptiste), [], unwanted: others) == (:small_catches, none)
  expect sent_to(:detective(:baptiste), [:story(:customs_house)], unwanted: others)
    == (:small_catches, none)
  expect sent_to(:detective(:baptiste), [:story(:herring_alibi)], unwanted: others)
    == (:small_catches, 2)
}

// The unheard stories whose endings she's told if she plays a book from this story on.
fn spoiled_from(number: Int, book: Book, history: History) -> List<Story> {
  var played = List<Story>(), spoiled = List<Story>()
  for track in book.stories()[number - 1..] {
    spoiled += endings_told_in(track).filter(it => not history.has_heard(it) and not played.has(it))
    played.push(track)
  }

  spoiled
}

// This names the two stories that she mustn't skip unheard, so it also shows that the sentence is
// never left out for another.
fn has_one_to_protect(passed: [Story], history: History) -> Bool {
  passed.any(story => story is :herring_alibi | :snow_on_the_line and not history.has_heard(story))
}

fn plain_skip(next: Suggestion, listener: Listener) -> Skip? {
  for at, story in next.leg.book.stories() {
    is_given_up = story == :snow_on_the_line and listener.aside.has(:snow_on_the_line)
    if listener.history.has_heard(story) or is_given_up { continue }
    is_hers = match (next.leg.purpose, listener.following) {
      (:stands_in_for(missing), _) => missing.title() == story.title
      (:clears_the_way_for(later), _) => spoiled_from(1, later, listener.history).has(story)
      (_, :detective(detective)) => story.detectives.has(detective)
      else => true
    }

    if not is_hers { continue }
    is_exception = has_one_to_protect(next.leg.book.stories()[..at], listener.history)
    return if at == 0 or is_exception { none } else { Skip { number: at + 1, story } }
  }

  panic("she's there for nothing in {next.leg.book.title()}")
}

// Books may arrive in any order, so what a row's skip would spoil goes by what she has really
// heard.
fn check_each_row(listener: Listener) {
  var ahead = copy listener
  for row in plan_for(listener) {
    next = suggest(ahead) else panic("the plan goes on after she has caught up")
    expect next.skip == plain_skip(next, ahead) and row.skip == next.skip
    if row.skip is some(skip) {
      warned_of = spoiled_from(1, row.book, listener.history)
      expect spoiled_from(skip.number, row.book, listener.history).all(it => warned_of.has(it))

      // A row only skips one of those if an earlier row has it, and tells her to wait for that.
      if has_one_to_protect(row.book.stories()[..skip.number - 1], listener.history) {
        expect row.warnings.any(warning => warning.contains("hear this only after Small Catches"))
      }
    }

    ahead.finish(row.book)
  }
}

test "whatever she has marked or set aside, each skip is the plain one, and spoils nothing more" (
  marked: List<Entry>,
  unwanted: List<Book>,
) {
  check_each_row(having_marked(each(all_threads), marked, unwanted))
}

test "once the novels are done, each skip is the plain one, whichever short stories she has heard" {
  set_time_limit(120s)
  thread = each(all_threads)
  unwanted = each<List<Book>>([], [:snow_on_the_line], [:small_catches])
  inside = Set.of(
    Book.all.filter(it => it.is_collection() and it.is_recorded()).flat_map(it => it.stories())
  )

  // The Midnight Connection is left, since it's what makes Left Luggage a detour.
  novels = Book.all.filter(
    it => it.is_recorded() and not it.is_collection() and it != :midnight_connection
  )
  var selections: List<List<Story>> = [[]]
  for story in inside { selections += selections.map(heard => heard + [story]) }
  for heard in selections {
    var listener = follower_of(thread, novels)
    for story in heard { listener.mark_story(story, true) }
    for book in unwanted { listener.set_aside(book) }
    check_each_row(listener)
  }
}
