// Helpers that take the game's replies apart, using nothing but what's printed.

// A reply as one long line.
pub fn unwrapped(text: Str) -> Text { text.words().map(word => copy word).join(" ") }

// Returns a page's items, each as one long line. A line that's indented by more than `indent`
// continues the one above.
pub fn items(page: Str, indent: Size) -> List<Text> {
  var found = List<Text>()
  for line in page.lines() {
    if line.starts_with(" ".repeat(indent + 1)) {
      found[found.size - 1].add(" {unwrapped(line)}")
    } else {
      found.push(unwrapped(line))
    }
  }

  found
}

expect items("Title\n  a   b\n    c\n  d\n", 2) == ["Title", "a b c", "d"]

// Returns what follows `start`, which the text has to begin with.
pub fn after(text: Str, start: Str) -> Text {
  expect text.first_bytes(start.size) == start
  copy text[start.size..]
}

// The reply has each of the passages, however it's wrapped.
pub fn expect_passages(reply: Str, passages: [Str]) {
  text = unwrapped(reply)
  for passage in passages { expect text.contains(passage) }
}

// Returns the list of pairs that a chart ends with, such as "A5=B1, A5=C2".
pub fn declared_in(chart: Str) -> Text {
  after(items(chart, 4).last() else panic("the chart is blank"), "Declared: ")
}
