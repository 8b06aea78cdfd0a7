// What the voice says for a heading, a link, a button or a field.
import browser

// A heading is read with what it heads, so that a book's title is never said without its warning.
pub fn words_for(element: HTMLElement) -> Text {
  name = element.get_attribute("aria-label") else element.inner_text
  match element.local_name {
    "h1" | "h2" => text_of(element.closest(".intro, section, nav")) else name
    "a" => "{text_of(element.closest(".entry > div, li")) else name}\nLink"
    "input" | "select" => field_words(element)
    "button" => "{question_around(element) else ""}\n{name}\nButton"
    else => ""
  }
}

fn question_around(button: HTMLElement) -> Text? {
  text_of(button.closest("dialog.confirm")?.query_selector("h2"))
}

fn field_words(field: HTMLElement) -> Text {
  if field.as<HTMLSelectElement>() is some(select) { return "Following {select.value}\nList" }
  input = field.as<HTMLInputElement>() else return ""
  name = name_of(field)
  if field.get_attribute("type") != "checkbox" { return "{name}\nText field" }
  "{name}\n{if input.checked { "Checked" } else { "Not checked" }}"
}

// `data-spoken-name` gives the voice a name, and leaves the one that a screen reader says.
fn name_of(field: HTMLElement) -> Text {
  field.get_attribute("data-spoken-name")
    else field.get_attribute("aria-label")
    else text_of(field.closest("label"))
    else ""
}

pub fn text_of(element: Element?) -> Text? { element?.as<HTMLElement>()?.inner_text }
