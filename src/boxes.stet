// Lays out text in a box whose rows all have the same width.
import unicode
import extra/tui

pub const text_width = 68
const rule: Text = "─".repeat(text_width + 2)

pub const top: Text = "┌{rule}┐"
pub const divider: Text = "├{rule}┤"
pub const bottom: Text = "└{rule}┘"

// What wraps is lined up after the lead.
pub data Line { lead: Text = "", text: Text = "" }

pub fn boxed(title: Str, lines: [Line]) -> Text {
  body = lines.map(line => rows(line)).join("")
  "{top}\n{rows(Line { text: title })}{divider}\n{body}{bottom}\n"
}

fn rows(line: Line) -> Text {
  width = text_width - line.lead.size
  var printed = ""
  for index, row in wrapped(line.text, width) {
    lead = if index == 0 { line.lead } else { " ".repeat(line.lead.size) }
    printed.add("│ {lead}{unicode.pad_end(row, width)} │\n")
  }

  printed
}

// Returns one or more rows that each fit, without the spaces at the breaks. `tui.wrap` only says
// where it's best to break, since it leaves wide spaces past the edge, gives soft hyphens no room,
// and never parts joined letters.
fn wrapped(text: Str, width: Size) -> List<Text> {
  var found = List<Text>(), phrases = tui.wrap([tui.Run { text }], width)
  for edit runs in phrases {
    tui.trim_row_end(edit runs)
    var rest = runs.map(run => run.text).join("")
    loop {
      row = start_that_fits(rest, width)
      rest = unicode.trim(rest[row.size..])
      found.push(row)
      if rest.is_empty() { break }
    }
  }

  if found.is_empty() { [""] } else { found }
}

fn start_that_fits(text: Str, width: Size) -> Text {
  require width >= 2

  if unicode.display_width(text) <= width { return text }
  var start = unicode.truncate(text, width, ellipsis: "")

  // Even joined letters have to be parted. None is more than two columns wide.
  if start.is_empty() {
    for char in text.char_list().first_items(width / 2) { start.push_char(char) }
  }

  start
}
