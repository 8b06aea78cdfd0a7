import ../catalog/books { Book }
import ./history { Entry }
import ./suggestion { suggest }

// The suggested book, and the number of the story that she's sent to.
fn sent_to(thread: Thread, marked: [Entry], unwanted: [Book] = []) -> (Book, Int?) {
  var history = History()
  for entry in marked { history.add(entry) }
  next = suggest(thread, history, Aside.of(unwanted)) else panic("she has caught up")
  (next.book, next.skip?.number)
}

fn books(finished: [Book]) -> List<Entry> { finished.map(book => Entry.book(book)) }

test "a book of one story has nothing to skip" {
  expect sent_to(:detective(:teague), []) == (:salt_ledger, none)
}

test "she skips to her detective's first story that she hasn't heard" {
  others = Book.all.filter(book => book != :table_for_three)
  expect sent_to(:detective(:teague), [], unwanted: others) == (:table_for_three, none)
  expect sent_to(:detective(:lark), [], unwanted: others) == (:table_for_three, 2)
  expect sent_to(:detective(:obi), [], unwanted: others) == (:table_for_three, 4)
  expect sent_to(:detective(:teague), [:story(:customs_house)], unwanted: others)
    == (:table_for_three, 3)
}

test "a narrator's stories all count, unless she has heard them or given them up" {
  heard = books([:empty_berth, :signal_at_danger])
  expect sent_to(:narrator(:varga), heard) == (:left_luggage, none)
  expect sent_to(:narrator(:varga), heard + [:story(:wrong_hat)]) == (:left_luggage, 2)
  expect sent_to(:narrator(:varga), heard + [:story(:wrong_hat)], unwanted: [:snow_on_the_line])
    == (:left_luggage, 3)
}

test "a stand-in is there for the missing volume, whatever else is new in it" {
  expect sent_to(:series(:night_train), books([:empty_berth, :signal_at_danger]))
    == (:left_luggage, 2)
}

test "a detour is there for the story that would be spoiled, and not for what she follows" {
  heard = books([:wolf_note, :eighty_seven_keys, :duet_for_strangers])
  expect sent_to(:detective(:lark), heard) == (:left_luggage, 2)
  expect sent_to(:narrator(:sato), heard) == (:small_catches, none)
}

test "she isn't told to skip a story whose ending she'd then be told with no warning" {
  others = Book.all.filter(book => book != :small_catches)
  expect sent_to(:detective(:baptiste), [], unwanted: others) == (:small_catches, none)
  expect sent_to(:detective(:baptiste), [:story(:customs_house)], unwanted: others)
    == (:small_catches, none)
  expect sent_to(:detective(:baptiste), [:story(:herring_alibi)], unwanted: others)
    == (:small_catches, 2)
}
