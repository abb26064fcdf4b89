// How each kind of item is marked on the screen.
import extra/tui { Color, Style }
import ./plan { Item, Kind, noun }

const max_tag_width = 10

pub const muted = Style { dim: true }
pub const alarm = Style { color: :red, bold: true }

pub table color(kind: Kind) -> Color {
  :speaker               => :green
  :camera(_)             => :magenta
  :lamp or :stand        => :yellow
  :mirror(_)             => :cyan
  :bystander or :wall(_) => :usual
}

// A short label, such as "L2" for "Lamp 2".
pub fn tag(item: Item) -> Text {
  word = noun(item.kind)
  if item.name.strip_prefix("{word} ") is some(number) and number.to_u64() is not none {
    return "{word.first_bytes(1)}{number}"
  }

  tui.truncate(item.name, max_tag_width)
}

pub fn initial(item: Item) -> Text { "{item.name.char_list()[0]}" }
