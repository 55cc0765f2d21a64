// Helpers for writing English in lines that fit a terminal.
import unicode/wrapping

const line_width = 78

// Returns whole lines. The first begins with `label`, and the rest are indented to match it.
pub fn labeled(label: Str, text: Str) -> Text {
  indent = label.char_count()
  var lines = ""
  for at, row in wrapping.at_spaces(
    text,
    F64(line_width - indent),
    word => F64(word.char_count()),
  ) {
    lines.add(if at == 0 { "{label}{row}\n" } else { "{" ".repeat(indent)}{row}\n" })
  }

  lines
}

pub fn paragraph(text: Str) -> Text { labeled("", text) }

// Joins items as in "a, b and c".
pub fn listed(items: [Text]) -> Text {
  if items.size < 2 { return items.join("") }
  "{items[..items.size - 1].join(", ")} and {items[items.size - 1]}"
}

pub fn days(quarter_days: Int) -> Text {
  whole = quarter_days / 4
  fraction = ["", "¼", "½", "¾"][quarter_days % 4]
  number = if whole == 0 { copy fraction } else { "{whole}{fraction}" }
  if quarter_days <= 4 { "{number} day" } else { "{number} days" }
}

test days {
  1  => "¼ day"
  4  => "1 day"
  6  => "1½ days"
  43 => "10¾ days"
}

expect labeled("1. ", "word ".repeat(16)) == "1. {"word ".repeat(14)}word\n   word\n"
