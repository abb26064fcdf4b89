// Tells a file of cards from any other, by its shape. It has to know the cards that earlier builds
// saved too, so it doesn't go by how text is wrapped today.
import extra/tui
import ./boxes { text_width }

// Whether a file holds some plan's cards and nothing else.
pub fn looks_like_cards(contents: [u8]) -> Bool {
  text = contents.utf8() else return false
  borders: List<Text> = ["", boxes.top, boxes.divider, boxes.bottom]
  text.starts_with("{boxes.top}\n│ Room, ")
    and text.lines().all(line => borders.has(line) or is_row(line))
}

fn is_row(line: Str) -> Bool {
  text = line.strip_prefix("│ ")?.strip_suffix(" │") else return false
  width = tui.display_width(text)
  width == text_width or width > text_width and stuck_out_in_earlier_builds(text)
}

// They printed whatever `tui.wrap` kept on one row, with no padding, even if it was too wide.
fn stuck_out_in_earlier_builds(text: Str) -> Bool {
  not text.ends_with(" ") and tui.wrap([tui.Run { text }], text_width).size <= 1
}
