// Lists and numbers, written as a person would say them, with no symbols or abbreviations.

pub fn spoken_list(items: [Text]) -> Text {
  last = items.last() else return ""
  if items.size == 1 { return last }
  "{items[..items.size - 1].join(", ")} and {last}"
}

pub fn spoken_length(minutes: Int) -> Text {
  var parts = List<Text>()
  if minutes >= 60 { parts.push((minutes / 60).with_noun("hour", "hours")) }
  if minutes % 60 > 0 { parts.push((minutes % 60).with_noun("minute", "minutes")) }
  parts.join(" ")
}

expect spoken_list([]) == ""
expect spoken_list(["Ruth"]) == "Ruth"
expect spoken_list(["Ruth", "Colm"]) == "Ruth and Colm"
expect spoken_list(["Ruth", "Colm", "June"]) == "Ruth, Colm and June"

expect spoken_length(420) == "7 hours"
expect spoken_length(61) == "1 hour 1 minute"
expect spoken_length(45) == "45 minutes"
