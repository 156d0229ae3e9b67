// Lays out a plain-text report. Control characters from the input never reach it.
import printf
import unicode { Align }
import unicode/wrapping

const paragraph_width = 88.0

pub type Page { pub readonly text: Text }

pub fn Page.new(title: Str) -> Page { Page { text: underlined(title, "=") } }

pub fn Page.heading(edit self, title: Str) { @text.add("\n{underlined(title, "-")}") }

pub fn Page.paragraph(edit self, words: Str) {
  safe = printf.replace_control_chars(words)
  lines = wrapping.at_spaces(safe, paragraph_width, word => F64(word.char_count()))
  @text.add("\n{lines.join("\n")}\n")
}

pub fn Page.columns(edit self, rows: [List<Text>], alignments: [Align]) {
  @text.add("\n{unicode.format_table(rows, alignments)}")
}

fn underlined(title: Str, mark: Str) -> Text {
  "{printf.replace_control_chars(title)}\n{mark.repeat(title.char_count())}\n"
}

test "a name can't send commands to the terminal" {
  var page = Page("a\u{1b}[2J")
  page.paragraph("b\u{1b}[2J")
  page.columns([["c\u{1b}[2J"]], [])
  expect not page.text.contains("\u{1b}")
}
