// What she can see in the windows that zooming in, or a phone, leaves her.
import test_tabs { BoundingBox, BrowserTab, css, open_tab }
import ./catalog/books { Book }
import ./helpers { Way, go_by, open_as_each_patron, open_following }
import ./rules/place { all_places }

with test_tabs

fn resized(tab: BrowserTab, size: (Int, Int)) -> BoundingBox {
  tab.resize(size.0, size.1)
  BoundingBox { x: 0.0, y: 0.0, width: F64(size.0), height: F64(size.1) }
}

// The browser scrolls by whole pixels, so an edge can be a fraction of one out.
fn is_inside(inner: BoundingBox, outer: BoundingBox) -> Bool {
  inner.x > outer.x - 1.0
    and inner.y > outer.y - 1.0
    and inner.x + inner.width < outer.x + outer.width + 1.0
    and inner.y + inner.height < outer.y + outer.height + 1.0
}

fn notices(tab: BrowserTab) -> List<BoundingBox> {
  if tab.is_visible(css(".toast")) { tab.bounding_boxes(css(".toast")) } else { [] }
}

test "a spoiler's heading and warning are in view, and clear of the notice, however she gets there" {
  tab = open_tab("/")
  window = resized(tab, each((683, 330), (320, 700), (480, 235)))
  ways: List<Way> = [:key("x"), :key("n"), :control("Skip to the content"), :key("e")]
  for way in ways {
    go_by(tab, way)
    expect tab.is_focused(css("h1", showing: "Low Tide at Noon")) and notices(tab).size == 1
    for part in [tab.bounding_box(css("h1")), tab.bounding_box(css("#warning"))] {
      expect is_inside(part, window) and not part.overlaps(notices(tab)[0])
    }
  }
}

const sizes: List<(Int, Int)> = [(480, 235), (683, 330), (320, 700), (853, 420), (1366, 300)]

// Only the smallest window may be too short for a heading, its warning and a notice.
fn check_focused_heading(tab: BrowserTab, window: BoundingBox) {
  var parts: List<BoundingBox> = [tab.bounding_box(css(":is(h1, h2):focus"))]
  if tab.is_visible(css("h1:focus + #warning")) { parts.push(tab.bounding_box(css("#warning"))) }
  last = parts[parts.size - 1]
  needed = last.y + last.height - parts[0].y + notices(tab).sum(it => it.height)
  has_room = window.height > 235.0 or needed + 16.0 <= window.height
  for part in parts {
    expect is_inside(part, window)
    if has_room { expect not notices(tab).any(notice => notice.overlaps(part)) }
  }
}

test "every screen's heading and warning are in view when she comes to it, and when she comes back" {
  set_time_limit(120s)
  tab = open_tab("/#history")
  window = resized(tab, each(sizes))
  for place in all_places {
    tab.visit("/{place.address()}")
    check_focused_heading(tab, window)
    tab.press("t")
    check_focused_heading(tab, window)
  }

  for _ in 0..5 {
    tab.back()
    check_focused_heading(tab, window)
  }
}

test "the longest warning that Hear next can have is in view, after the longest notice" {
  set_time_limit(120s)
  others = Book.all.filter(book => book != :midnight_connection)
  tab = open_following(:detective(:teague), [], unwanted: others)
  window = resized(tab, each(sizes))
  tab.visit("/#series-night_train")
  tab.press_in("Follow The Night Train", "enter")
  expect tab.has_text(css(".toast"), "The Wolf Note and Snow on the Line")
  check_focused_heading(tab, window)
  tab.press("t")
  check_focused_heading(tab, window)
}

test "any heading that a key or a button takes her to is in view, wherever she had scrolled" {
  set_time_limit(120s)
  tab = open_following(:detective(:teague), [:wolf_note, :empty_berth], unwanted: [:last_ferry])
  window = resized(tab, each(sizes))
  scroll = each(-9000.0, 9000.0)

  // Undo leaves notices that pile up.
  ways: List<Way> = [
    :key("x"),
    :key("u"),
    :key("x"),
    :key("m"),
    :key("u"),
    :key("u"),
    :control("Not for me"),
    :key("r"),
    :key("e"),
    :key("s"),
    :key("c"),
    :key("v"),
    :key("s"),
    :key("t"),
    :key("b"),
    :key("f"),
    :key("p"),
    :control("Not for me: Low Tide at Noon"),
    :key("a"),
    :key("h"),
    :control("Remove The Wolf Note"),
    :control("Bring it back: The Last Ferry Out"),
    :control("Undo the last change"),
    :key("n"),
    :control("Mark as heard"),
    :control("Skip to the content"),
    :key("k"),
  ]
  for way in ways {
    tab.scroll_by(css("main"), 0.0, scroll)
    go_by(tab, way)
    check_focused_heading(tab, window)
  }
}

test "a heading that gets the focus back from a notice is in view" {
  tab = open_tab("/")
  window = resized(tab, (683, 330))
  tab.press("x")
  tab.scroll_by(css("main"), 0.0, 9000.0)
  tab.press("f8")
  expect tab.is_focused("Undo")
  tab.press(each("tab", "escape"))
  check_focused_heading(tab, window)
}

test "a heading that gets the focus when a dialog closes is in view" {
  tab = open_tab("/")
  window = resized(tab, (683, 330))
  has_changed = each(true, false)
  tab.press("x")
  if has_changed { tab.press("m") }
  tab.scroll_by(css("main"), 0.0, 9000.0)
  tab.press(each("g", "k"))
  if has_changed { tab.press_in("Undo", "enter") }
  tab.press("escape")
  expect tab.is_visible(css("#warning"))
  check_focused_heading(tab, window)
}

test "the heading of a name that she picks in Find is in view" {
  tab = open_tab("/")
  window = resized(tab, (683, 330))
  go_by(tab, each<Way>(:key("g"), :control("Find")))
  tab.type(css("#finder"), "low tide")
  tab.press("enter")
  expect tab.is_visible(css("#warning"))
  check_focused_heading(tab, window)
}

test "the page stays at its top if the heading and its warning are in view there" {
  tab = open_tab("/")
  window = resized(tab, (1366, 660))
  for key in ["x", "t", "e", "n"] {
    tab.press(key)
    check_focused_heading(tab, window)
    expect tab.bounding_box(css("header")).y == 0.0
  }
}

// The whole of the highlighted name shows in the list, and no notice is over it or the field.
fn check_highlighted_name(tab: BrowserTab, window: BoundingBox) {
  (field, name) = (tab.bounding_box(css("#finder")), tab.bounding_box(css("[aria-selected=true]")))
  expect is_inside(name, tab.bounding_box(css("[role=listbox]")))
  expect not tab.overflows_horizontally(css("dialog, [role=listbox], [aria-selected=true]"))
  for part in [field, name] {
    expect is_inside(part, window) and is_inside(part, tab.bounding_box(css("dialog")))
    expect not notices(tab).any(notice => notice.overlaps(part))
  }
}

test "Find's field and its highlighted name can be read whole" {
  (size, typed, name) = each(
    ((480, 235), "wolf", "The Wolf Note"),
    ((375, 667), "bell", "A Bell Under Water, not recorded, spoiler warning"),
    ((1280, 800), "bell", "A Bell Under Water, not recorded, spoiler warning"),
  )
  tab = open_tab("/")
  window = resized(tab, size)
  tab.press("g")
  tab.type(css("#finder"), typed)
  expect tab.texts(css("[aria-selected=true]")) == [name]
  check_highlighted_name(tab, window)
}

test "every name in Find can be read whole, with all of its tags, while a notice is up" {
  set_time_limit(120s)

  // Setting a book aside, or hearing part of it, gives its name another tag.
  tab = open_following(:detective(:teague), [:small_catches], unwanted: Book.all)
  if each(true, false) {
    tab.visit("/#book-small_catches")
    tab.press("m")
  } else {
    tab.type("Following", "The Harbor Mysteries")
  }

  window = resized(tab, each(sizes + [(320, 256), (375, 667), (1280, 800)]))
  tab.press("alt+shift+g")
  expect notices(tab).size == 1
  for _ in 0..tab.count(css("[role=option]")) {
    check_highlighted_name(tab, window)
    tab.press("down")
  }

  // Typing takes the highlight from the end of the list back to its start.
  for key in ["up", "up", "a"] { tab.press(key) }
  check_highlighted_name(tab, window)
}

test "every kind of screen fits a small phone" {
  set_time_limit(120s)
  tab = open_as_each_patron("/")
  tab.resize(320, 640)
  for slug in [
    "next", "plan", "books", "history", "book-low_tide", "book-table_for_three", "series-harbor",
  ] {
    tab.visit("/#{slug}")
    expect not tab.overflows_horizontally(css("html"))
  }
}
