// Lists and numbers, written as a person would say them, with no symbols or abbreviations.

// Each item in its turn, with nothing between them but a comma, or "and" before the last.
pub spec fn said_in_turn(items: [Text]) -> [u8] { said_so_far(items, items.size) }

spec fn said_so_far(items: [Text], count: Int) -> [u8] {
  if count <= 0 or count > items.size { return "" }
  joint = if count == 1 { "" } else if count == items.size { " and " } else { ", " }
  said_so_far(items, count - 1) + joint + items[count - 1]
}

pub fn spoken_list(items: [Text]) -> Text {
  claim result == said_in_turn(items)
  claim every item in items { result.contains(item) }

  prove every at in 0..items.size { said_in_turn(items).contains(items[at]) } by {
    none_is_left_out(items, items.size, at)
  }

  last = items.last() else return ""
  if items.size == 1 { return last }
  proof commas_until_the_last(items, items.size - 1)
  "{items[..items.size - 1].join(", ")} and {last}"
}

proof fn commas_until_the_last(items: [Text], count: Int) {
  require 1 <= count < items.size
  claim said_so_far(items, count) == items[..count].join(", ")

  if count > 1 { commas_until_the_last(items, count - 1) }
}

proof fn none_is_left_out(items: [Text], count: Int, at: Int) {
  require 0 <= at < count <= items.size
  claim appears_at(
    said_so_far(items, count),
    items[at],
    said_so_far(items, at + 1).size - items[at].size,
  )

  if at < count - 1 { none_is_left_out(items, count - 1, at) }
}

pub fn spoken_length(minutes: Int) -> Text {
  var parts = List<Text>()
  if minutes >= 60 { parts.push((minutes / 60).with_noun("hour", "hours")) }
  if minutes % 60 > 0 { parts.push((minutes % 60).with_noun("minute", "minutes")) }
  parts.join(" ")
}

expect spoken_list([]) == ""
expect spoken_list(["Ruth"]) == "Ruth"
expect spoken_list(["Ruth", "Colm"]) == "Ruth and Colm"
expect spoken_list(["Ruth", "Colm", "June"]) == "Ruth, Colm and June"

expect spoken_length(420) == "7 hours"
expect spoken_length(61) == "1 hour 1 minute"
expect spoken_length(45) == "45 minutes"
