// Reads the printed cards as a crew would, and holds them against the screen, the sketch and the
// plan. It goes by the text alone, and doesn't use the phrases that the cards and the screen share.
import extra/term_ui as ui
import ./app { App }
import ./cards
import ./model { Model }
import ./plan { Item, Plan }
import ./review { Review }
import ./sets { any_size_plan, mirrored_plan, random_plan }
import ./shots { Sighting }
import ./view

fn some_plan(seed: u64) -> Plan {
  match seed % 3 {
    0 => mirrored_plan(seed)
    1 => random_plan(seed)
    else => any_size_plan(seed)
  }
}

data Section { heading: Text, entries: List<Text> = [] }
data Card { title: Text, sections: List<Section> = [] }

fn printed_cards(found: Review) -> List<Card> {
  printed = cards.all(found)
  printed.split_text("\n\n").map(box => {
    rows = box.lines().filter_map(line => line.strip_prefix("│ ")?.trim_suffix("│").trim_end())
    var card = Card { title: rows[0] }
    for row in rows[1..] {
      last = card.sections.size - 1
      if row.strip_prefix("- ") is some(entry) {
        card.sections[last].entries.push(entry)
      } else if not row.starts_with("  ") {
        card.sections.push(Section { heading: row })
      } else if card.sections[last].entries.pop() is some(start) {
        card.sections[last].entries.push("{start} {row.trim()}")
      }
    }

    card
  })
}

fn Card.section(self, start: Str) -> Section {
  @sections.first_where(next => next.heading.starts_with(start))
    else panic("{@title} has no {start}")
}

fn between(text: Str, before: Str, after: Str) -> Text {
  (text.cut_text(before).1 else panic("{text} has no {before}")).cut_text(after).0
}

fn millimeters(meters: Str) -> F64 {
  ((meters.to_float() else panic("{meters} isn't a length")) * 1000.0).round()
}

// Lines wrap in different places on a card and on the screen, so spaces aren't compared.
fn unspaced(text: Str) -> Text { text.replace(" ", "") }

fn screen_lines(edit state: App, columns: Int, rows: Int) -> List<Text> {
  var session = ui.Session.new((columns, rows))
  text =
    session.render((edit provider) => with ui.View = edit provider { view.show(edit state) }).text()
  text.lines().map(line => "{line}")
}

// What the screen should have below the strip of the camera that this card is for.
fn caption(card: Card) -> Text {
  marks = Map.of_pairs([
    ("looks left", "←"),
    ("looks right", "→"),
    ("looks into the lens", "•"),
    ("is seen from behind", "↑"),
  ])
  subjects = card.section("Subjects").entries.map(entry => {
    parts = entry.split_text(", ").list()
    "{parts[0]} {marks[parts[2]]}"
  })

  var text: Text = if subjects.is_empty() { "Nobody is in the shot." } else { subjects.join(", ") }
  gear = card.section("Equipment").entries
  if not gear.is_empty() { text.add("Gear: {gear.join(", ")}") }
  for section in card.sections {
    if section.heading == "Watch out" { text.add(section.entries.join(" ")) }
  }

  unspaced(text)
}

test "each camera's card has the subjects, gear, warnings and cuts that the screen has" (
  seed: u64,
) {
  set_time_limit(120s)
  var state = App.new(some_plan(seed))
  printed = printed_cards(state.review)
  cameras = printed[1..]

  // The screen is tall enough for everything. Its left 55 columns have the sketch and the cuts.
  verdict_rows = cameras.sum(card => card.section("Cuts").entries.sum(cut => cut.size / 45 + 1)) / 2
  shot_rows = cameras.sum(card => caption(card).size / 20 + 7)
  lines = screen_lines(edit state, 100, max(4 * verdict_rows + 16, shot_rows) + 3)
  var left = "", right = ""
  for line in lines[..lines.size - 3] {
    for column, glyph in line.char_list() {
      if glyph is ' ' | '│' | '─' { continue }
      if column < 55 { left.push_char(glyph) } else { right.push_char(glyph) }
    }
  }

  strips = right.split_text("┌").list()
  expect strips.size == cameras.size + 1

  var panel = between(left, "Cuts", "╰")
  for mark in ["✗", "!", "✓"] { panel = panel.replace(mark, "\n{mark}") }
  (heading, verdicts) = (panel.lines()[0], panel.lines()[1..].map(line => "{line}"))
  flags = verdicts.count(verdict => not verdict.starts_with("✓"))
  expect verdicts.size == cameras.size * (cameras.size - 1) / 2
  expect heading.starts_with(":{flags}of{verdicts.size}won't") == (flags > 0)

  for index, card in cameras {
    lens = between(card.section("Lens").heading, "Lens", "on full frame")
    expect strips[index + 1].cut_text("┐").0 == unspaced("{card.title}: {lens}")
    expect strips[index + 1].cut_text("┘").1 == caption(card)

    name = unspaced(card.title)
    own = verdicts.filter(
      verdict => ["{name}+", "+{name}c", "+{name}:"].any(part => verdict.contains(part))
    )
    expect card.section("Cuts").entries.map(entry => unspaced(entry)) == own
  }
}

fn named(items: [Item], seen: Sighting) -> Text {
  items[seen.item].name + if seen.mirror is some(mirror) { " in {items[mirror].name}" } else { "" }
}

test "a card names what its shot has, with each mirror and the distance to focus at" (seed: u64) {
  found = Review.of(some_plan(seed))
  (items, room, printed) = (found.layout.items, Model.of(found.layout), printed_cards(found))
  expect printed[1..].map(card => card.title)
    == items.filter(item => item.kind is :camera(_)).map(item => "{item.name}")
  for index, shot in found.shots {
    card = printed[index + 1]
    expect card.section("Equipment").entries == shot.equipment.map(seen => named(items, seen))

    subjects = card.section("Subjects").entries
    expect subjects.map(entry => "{entry.cut(',').0}")
      == shot.subjects.map(seen => named(items, seen))
    for place, seen in shot.subjects {
      distance = millimeters(between(subjects[place], ", ", " m away"))
      expect (distance - room.distance(shot.camera, (seen.item, seen.mirror)).round()).abs() <= 5.0
    }
  }
}
