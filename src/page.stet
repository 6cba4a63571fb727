// Lines of output, wrapped to fit a terminal.
import unicode/wrapping

pub const width = 78

pub type Page { pub readonly lines: List<Text> = [] }

pub fn Page.new() -> Page { Page {} }

// Adds a line as it is.
pub fn Page.line(edit self, text: Str) { @lines.push(text) }

pub fn Page.gap(edit self) {
  if @lines.last() != "" { @lines.push("") }
}

// Adds wrapped text that begins with `lead`, and is indented as far after its first line.
pub fn Page.hang(edit self, lead: Str, text: Str) {
  rows = wrapping.at_spaces(text, F64(width - lead.size), word => F64(word.char_count()))
  for at, row in rows {
    @lines.push(if at == 0 { lead + row } else { " ".repeat(lead.size) + row })
  }
}

pub fn Page.paragraph(edit self, text: Str) {
  @gap()
  @hang("", text)
}

pub fn Page.heading(edit self, title: Str) {
  @gap()
  @line("== {title} ==")
}

pub fn capitalized(text: Str) -> Text {
  first = text.first_bytes(1)
  first.upper_ascii() + text[first.size..]
}

// Writes a count of tenths as a decimal.
pub fn tenths(count: Int) -> Text {
  "{if count < 0 { "-" } else { "" }}{count.abs() / 10}.{count.abs() % 10}"
}

pub fn signed_tenths(count: Int) -> Text {
  if count > 0 { "+{tenths(count)}" } else { tenths(count) }
}

expect [-123, -5, 0, 5].map(count => signed_tenths(count)) == ["-12.3", "-0.5", "0.0", "+0.5"]

test "wrapped text hangs under its lead" {
  var page = Page.new()
  page.hang("1. ", "word ".repeat(16))
  expect page.lines == ["1." + " word".repeat(15), "   word"]
}
