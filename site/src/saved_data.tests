// Opening what a browser has saved, whether it's today's, an earlier version's or damaged.
import test_tabs { css }
import ./helpers { open_with_saved, usual_warning }

with test_tabs

test "today's save opens with its history, its chosen detective and what's set aside" {
  tab = open_with_saved(
    `{"history":{"entries":[{"book":"wolf_note"},{"story":"wrong_hat"}]},"following":{"detective":"obi"},"is_detective_chosen":true,"aside":{"books":["empty_berth"]}}`,
    "/",
  )
  expect tab.is_visible("You last heard The Wrong Hat.")
  expect tab.texts(css("h1, #warning"))
    == ["Hear next: Signal at Danger", usual_warning("The Empty Berth")]
  tab.visit("/#book-lamplighter")
  for key in ["m", "n"] { tab.press(key) }
  expect tab.value("Following") == "Felix Obi"
  tab.press("h")
  expect tab.texts(css("#entries a"))
    == ["The Lamplighter's Round", "The Wrong Hat", "The Wolf Note"]
  expect tab.texts(css("#aside :is(h2, .book-title)")) == ["Set aside", "The Empty Berth"]

  // It's written back in the same form.
  expect tab.stored(:local, "listener")
    == `{"history":{"entries":[{"book":"wolf_note"},{"story":"wrong_hat"},{"book":"lamplighter"}]},"following":{"detective":"obi"},"is_detective_chosen":true,"aside":{"books":["empty_berth"]}}`
}
