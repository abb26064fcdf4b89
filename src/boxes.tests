import random
import ./cards { cards_of }
import ./recognition { looks_like_cards }
import ./sets { camera, item, kitchen, odd_chars, plan_of }

test "long and wide names stay inside the card" {
  name = each("田中 さん", "田".repeat(90), "Ann".repeat(40))
  printed = cards_of(plan_of([
    item("Wide", camera(18), 2500, 3800),
    item(name, :speaker, 2500, 1000),
  ])).utf8_lossy()
  expect printed.lines().all(line => line.is_empty() or tui.display_width(line) == 72)
}

// Every kind of space and break, and letters that join into one of any width.
const wrapping_chars =
  "-\u{3000}\u{1680}\u{2003}\u{2007}\u{202f}\u{205f}\u{ad}\u{200b}\u{2060}क\u{94d}"

// Runs of a few characters, which are often longer than a row, so any of them may be at its edge.
fn odd_name(edit rng: random.Rng) -> Text {
  choices = "{odd_chars}{wrapping_chars}".char_list()
  var name = "N"
  for _ in 0..rng.between(1, 12) {
    var unit = ""
    for _ in 0..rng.between(1, 3) {
      unit.push_char(
        if rng.chance(0.9) {
          choices[rng.below(choices.size)]
        } else {
          Char.of(u32(rng.below(0x2_0000))) else 'a'
        }
      )
    }

    if unit.chars.any(c => c.is_unsafe_to_print()) { continue }
    name.add(unit.repeat(rng.between(1, if rng.chance(0.2) { 80 } else { 6 })))
  }

  name
}

fn ink(text: Str) -> Text { unicode.words(text.replace("│", "")).join("") }

test "whatever the names, every row fits its box, and nothing but space is left out" (seed: u64) {
  var rng = random.new(seed), items = kitchen().items
  for index, edit next in items { next.name = "{odd_name(edit rng)}{index}" }
  printed = cards_of(plan_of(items)).utf8_lossy()
  for line in printed.lines() { expect line.is_empty() or tui.display_width(line) == 72 }
  expect looks_like_cards(printed)

  var plain = ink(cards_of(kitchen()).utf8_lossy())
  for index, next in kitchen().items { plain = plain.replace(ink(next.name), "<{index}>") }
  for index, next in items { plain = plain.replace("<{index}>", ink(next.name)) }
  expect ink(printed) == plain
}
