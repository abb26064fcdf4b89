// Helpers that read the cards as a crew would. They go by the text alone, and use none of the
// program's phrases.
import ./cards
import ./plan { Item, Plan }
import ./review { Review }

// Where an entry goes on to another row, it has a newline.
pub data Section { heading: Text, entries: List<Text> = [] }
pub data Card { title: Text, sections: List<Section> = [] }

pub fn printed_cards(found: Review) -> List<Card> {
  printed = cards.all(found)
  printed.split_text("\n\n").map(box => {
    rows = box.lines().filter_map(line => line.strip_prefix("│ ")?.trim_suffix("│").trim_end())
    var card = Card { title: rows[0] }
    for row in rows[1..] {
      last = card.sections.size - 1
      if row.strip_prefix("- ") is some(entry) {
        card.sections[last].entries.push(entry)
      } else if not row.starts_with("  ") {
        card.sections.push(Section { heading: row })
      } else if card.sections[last].entries.pop() is some(start) {
        card.sections[last].entries.push("{start}\n{row.trim()}")
      }
    }

    card
  })
}

pub fn Card.section(self, start: Str) -> Section {
  @sections.first_where(next => next.heading.starts_with(start))
    else panic("{@title} has no {start}")
}

// The entries under one heading of a camera's card, each as one line. There are none if the card
// doesn't have that heading.
pub fn entries(layout: Plan, camera: Str, heading: Str) -> List<Text> {
  printed = printed_cards(Review.of(layout))
  card = printed.first_where(next => next.title == camera) else panic("{camera} has no card")
  section = card.sections.first_where(next => next.heading.starts_with(heading)) else return []
  section.entries.map(entry => entry.replace("\n", " "))
}

// How a card should name something, such as "Ann" or "Ann in Glass".
pub fn named(items: [Item], item: Size, mirror: Size?) -> Text {
  items[item].name + if mirror is some(glass) { " in {items[glass].name}" } else { "" }
}
