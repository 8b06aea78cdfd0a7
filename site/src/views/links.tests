// Reaches every link with Tab, and follows it with Enter. Where a link should lead is judged by its
// words, and not by its address.
import test_tabs { BrowserTab, css, open_tab }
import ../helpers { open_as_each_patron, open_following, open_having_heard }
import ../rules/place { all_places, read_address }

with test_tabs

test "on every screen, Tab reaches every link and control, and each link has somewhere to go" {
  set_time_limit(120s)
  tab = open_as_each_patron("/{each(all_places).address()}")
  controls = tab.count(css("a, :is(button, input, select):enabled"))
  tab.press("tab")
  expect tab.is_focused("Skip to the content")
  var links: List<Text> = ["Skip to the content"]
  for _ in 1..controls {
    tab.press("tab")
    address = tab.attribute(css(":focus"), "href") else continue
    expect address.starts_with("#") and read_address(address[1..]) is not none
    links.extend(tab.texts(css(":focus")))
  }

  expect links == tab.texts(css("a"))
}

// No link is in one of these twice. The trail is first, since the other links add stops to it.
const regions: List<Text> = [
  "#trail", "header", ".starting-point", "main > p", ".intro", "#gaps", "#map", "#entries",
  "#hear-first", "#sequels", "#crossovers", "#narrators", "#detectives", "#series", "#editions",
  "#given-away", "#aside",
]

test "on every screen, Enter on each link puts the focus on the heading that it names" {
  set_time_limit(120s)
  finished = Book.all[..each(0, 1)]
  follow_every_link(open_having_heard(finished, "/{each(all_places).address()}"))
}

test "Enter on each link goes to the heading that it names, on a screen that isn't in the catalog" {
  follow_every_link(open_tab("/#book-moby_dick"))
}

test "Enter on each link goes to the heading that it names, at the end of a thread" {
  set_time_limit(120s)
  tab = open_having_heard(Book.all.filter(book => book.is_recorded()), "/")
  expect tab.is_visible("What's still unrecorded")
  follow_every_link(tab)
}

test "Enter on each link goes to the heading that it names, in the lists of what she has set aside" {
  set_time_limit(120s)
  tab = open_following(:series(:constable), [:lamplighter], unwanted: [:wet_footprints])
  tab.press(each("n", "h"))
  expect tab.count(css("#aside a")) == 1
  follow_every_link(tab)
}

test "Enter on a short story that she has marked leads to its collection" {
  tab = open_tab("/#book-left_luggage")
  tab.press_in("Heard The Wrong Hat", "space")
  tab.press(each("n", "h"))
  tab.press_in(css("main a", text: "The Wrong Hat"), "enter")
  expect tab.is_focused(css("h1", text: "Left Luggage"))
}

fn follow_every_link(tab: BrowserTab) {
  (address, heading) = (tab.address(), tab.texts(css("h1"))[0])
  links =
    regions.flat_map(region => tab.texts(css("{region} a")).map(words => (copy region, copy words)))
  expect links.size == tab.count(css("a"))
  for (region, words) in links {
    tab.press_in(css("{region} a", text: words), "enter")
    expect tab.texts(css("h1:focus")) is [reached] and is_named_by(words, reached, heading)
    if tab.address() != address { tab.back() }
    expect tab.address() == address
  }
}

fn is_named_by(words: Str, reached: Str, left: Str) -> Bool {
  match words {
    "Skip to the content" => reached == left
    "Explore this book" => left == "Hear next: {reached}"
    "Choose a book that you've heard" => reached == "All books"
    "Hear next" | "Go to your next book" =>
      reached.starts_with("Hear next: ") or reached.starts_with("You've caught up")
    else => {
      // A book's tags come after a comma.
      name = words.cut(',').0
      ["", "Detective: ", "Narrator: ", "Series: "].any(kind => reached == "{kind}{name}")
    }
  }
}
