// Reads the printed cards as a crew would, and holds them against the screen, the sketch and the
// plan. It goes by the text alone, and doesn't use the phrases that the cards and the screen share.
import extra/term_ui as ui
import extra/tui { Frame }
import ./app { App }
import ./geometry
import ./model { Model }
import ./plan { Item, Plan }
import ./reading { Card, named, printed_cards }
import ./review { Review }
import ./sets { any_size_plan, mirrored_plan, random_plan }
import ./sketch
import ./view

fn some_plan(seed: u64) -> Plan {
  match seed % 3 {
    0 => mirrored_plan(seed)
    1 => random_plan(seed)
    else => any_size_plan(seed)
  }
}

fn between(text: Str, before: Str, after: Str) -> Text {
  (text.cut_text(before).1 else panic("{text} has no {before}")).cut_text(after).0
}

fn millimeters(meters: Str) -> F64 {
  ((meters.to_float() else panic("{meters} isn't a length")) * 1000.0).round()
}

// Lines wrap in different places on a card and on the screen, so spaces aren't compared.
fn unspaced(text: Str) -> Text { text.replace(" ", "").replace("\n", "") }

fn screen_lines(edit state: App, columns: Int, rows: Int) -> List<Text> {
  var session = ui.Session.new((columns, rows))
  text =
    session.render((edit provider) => with ui.View = edit provider { view.show(edit state) }).text()
  text.lines().map(line => "{line}")
}

// What the screen should have below the strip of the camera that this card is for.
fn caption(card: Card) -> Text {
  marks = Map.of_pairs([
    ("looks left", "←"),
    ("looks right", "→"),
    ("looks into the lens", "•"),
    ("is seen from behind", "↑"),
  ])
  size_marks = Map.of_pairs([
    ("extreme close-up", "ECU"),
    ("close-up", "CU"),
    ("medium close-up", "MCU"),
    ("medium shot", "MS"),
    ("wide shot", "WS"),
  ])
  subjects = card.section("Subjects").entries.map(entry => {
    parts = entry.replace("\n", " ").split_text(", ").map(part => "{part}")
    "{parts[0]} {marks[parts[2]]} {size_marks[parts[3].cut_text(" (").0]}"
  })

  var text: Text = if subjects.is_empty() { "Nobody is in the shot." } else { subjects.join(", ") }
  gear = card.section("Equipment").entries
  if not gear.is_empty() { text.add("Gear: {gear.join(", ")}") }
  for section in card.sections {
    if section.heading == "Watch out" { text.add(section.entries.join(" ")) }
  }

  unspaced(text)
}

// How the lens on a camera's own card reads anywhere else.
fn shortened(row: Str) -> Text {
  tags = Map.of_pairs([("full frame", ""), ("Super 35", " S35"), ("Micro Four Thirds", " MFT")])
  (lens, some(sensor)) = row.trim_prefix("Lens   ").cut_text(" on ") else panic("it has a sensor")
  lens.replace(" mm", " mm{tags[sensor]}")
}

test "each camera's card has the subjects, gear, warnings and cuts that the screen has" (
  seed: u64,
) {
  set_time_limit(120s)
  var state = App.new(some_plan(seed))
  printed = printed_cards(state.review)
  cameras = printed[1..]

  // The screen is tall enough for everything. Its left 55 columns have the sketch and the cuts.
  verdict_rows = cameras.sum(card => card.section("Cuts").entries.sum(cut => cut.size / 45 + 1)) / 2
  shot_rows = cameras.sum(card => caption(card).size / 20 + 7)
  lines = screen_lines(edit state, 100, max(4 * verdict_rows + 16, shot_rows) + 3)
  var left = "", right = ""
  for line in lines[..lines.size - 3] {
    for column, glyph in line.char_list() {
      if glyph is ' ' | '│' | '─' { continue }
      if column < 55 { left.push_char(glyph) } else { right.push_char(glyph) }
    }
  }

  strips = right.split_text("┌").list()
  expect strips.size == cameras.size + 1

  var panel = between(left, "Cuts", "╰")
  for mark in ["✗", "!", "✓"] { panel = panel.replace(mark, "\n{mark}") }
  (heading, verdicts) = (panel.lines()[0], panel.lines()[1..].map(line => "{line}"))
  flags = verdicts.count(verdict => not verdict.starts_with("✓"))
  expect verdicts.size == cameras.size * (cameras.size - 1) / 2
  expect heading.starts_with(":{flags}of{verdicts.size}won't") == (flags > 0)

  for index, card in cameras {
    lens = shortened(card.section("Lens").heading)
    expect strips[index + 1].cut_text("┐").0 == unspaced("{card.title}: {lens}")
    expect strips[index + 1].cut_text("┘").1 == caption(card)

    name = unspaced(card.title)
    own = verdicts.filter(
      verdict => ["{name}+", "+{name}c", "+{name}:"].any(part => verdict.contains(part))
    )
    expect card.section("Cuts").entries.map(entry => unspaced(entry)) == own
  }
}

fn size_at(millimeters_across: F64) -> Str {
  names = ["extreme close-up", "close-up", "medium close-up", "medium shot", "wide shot"]
  names[[600.0, 1000.0, 1500.0, 2500.0].count(start => millimeters_across >= start)]
}

test "a card names what its shot has, with each mirror, distance, width and size" (seed: u64) {
  found = Review.of(some_plan(seed))
  (items, room, printed) = (found.layout.items, Model.of(found.layout), printed_cards(found))
  expect printed[1..].map(card => card.title)
    == items.filter(item => item.kind is :camera(_)).map(item => "{item.name}")
  for index, shot in found.shots {
    card = printed[index + 1]
    expect card.section("Equipment").entries
      == shot.equipment.map(seen => named(items, seen.item, seen.mirror))

    subjects = card.section("Subjects").entries
    expect subjects.map(entry => "{entry.cut(',').0}")
      == shot.subjects.map(seen => named(items, seen.item, seen.mirror))
    for place, seen in shot.subjects {
      distance = millimeters(between(subjects[place], ", ", " m away"))
      expect distance == room.centimeters(shot.camera, (seen.item, seen.mirror)) * 10.0

      entry = subjects[place].replace("\n", " ")
      width = millimeters(between(entry, "(", " m across)"))
      expect width == room.width(shot.camera, (seen.item, seen.mirror)) * 10.0
      expect entry.contains(", {size_at(width)} (")
    }
  }
}

// Where a card puts something, in millimeters and degrees.
data Mark { east: F64, south: F64, degrees: Int }

// Returns the item's two lines as one, which is how the status line has them.
fn Card.entry_for(self, item: Item) -> Text {
  [entry] = @section(heading_for(item.kind)).entries
      .filter(next => next.starts_with("{item.name}: "))
    else panic("{item.name} should have one mark")
  entry.replace("\n", " · ")
}

table heading_for(kind: plan.Kind) -> Str {
  :speaker or :bystander        => "People"
  :camera(_) or :lamp or :stand => "Equipment"
  :mirror(_) or :wall(_)        => "Mirrors and walls"
}

fn read_mark(entry: Str) -> Mark {
  Mark {
    east: millimeters(between(entry, "· ", " m east")),
    south: millimeters(between(entry, "east, ", " m south")),
    degrees: between(entry, "facing ", "°").cut(' ').1?.to_int() else panic("{entry} has no angle"),
  }
}

// The nearest compass point, and its arrow.
fn Mark.compass(self) -> (Text, Char) {
  at = geometry.rounded(F64(@degrees) / 45.0) % 8
  ("N NE E SE S SW W NW".words().list()[at], "↑↗→↘↓↙←↖".char_list()[at])
}

fn is_to_centimeter(printed: F64, exact: Int) -> Bool { -5.0 < printed - F64(exact) <= 5.0 }

test "each mark on a card is the one in the plan, and on the screen's status line" (seed: u64) {
  set_time_limit(120s)
  layout = some_plan(seed)
  var state = App.new(layout)
  printed = printed_cards(state.review)
  expect is_to_centimeter(millimeters(between(printed[0].title, ", ", " m")), layout.room.width)
  expect is_to_centimeter(millimeters(between(printed[0].title, "× ", " m")), layout.room.depth)

  for item in layout.items {
    entry = printed[0].entry_for(item)
    lines = screen_lines(edit state, 90, 8)
    expect lines[0].contains(printed[0].title.replace(",", "")) and lines[5] == entry
    state.select_next(1)

    (mark, kind) = (read_mark(entry), between(entry, ": ", " ·"))
    expect is_to_centimeter(mark.east, item.at.x) and is_to_centimeter(mark.south, item.at.y)
    expect between(entry, "facing ", "°") == "{mark.compass().0} {item.heading}"
    match item.kind {
      :speaker => expect kind == "speaker"
      :bystander => expect kind == "silent"
      :lamp => expect kind == "lamp"
      :stand => expect kind == "stand"
      :mirror(length) => expect is_to_centimeter(millimeters(kind.trim_suffix(" m mirror")), length)
      :wall(length) => expect is_to_centimeter(millimeters(kind.trim_suffix(" m wall")), length)
      :camera(optics) => {
        own = printed.first_where(card => card.title == item.name) else panic("it has a card")
        tag = ["", " S35", " MFT"][Int(optics.sensor)]
        sensor = ["full frame", "Super 35", "Micro Four Thirds"][Int(optics.sensor)]
        expect kind.starts_with("{optics.lens} mm{tag}, ")
        expect own.sections[..3].map(section => section.heading) == [
          "Place  {between(entry, "· ", " ·")} of the north-west corner",
          "Aim    {between(entry, "facing ", "°")}°",
          "Lens   {optics.lens} mm, {between(kind, ", ", "°")}° wide on {sensor}",
        ]
      }
    }
  }
}

const sketch_columns = 60
const sketch_rows = 24

fn sketched(found: Review, selected: Size?) -> List<List<Char>> {
  var frame = Frame.new((sketch_columns, sketch_rows))
  sketch.draw(edit frame, found, selected)
  frame.text().lines().map(line => line.pad_end(sketch_columns).char_list())
}

// The column and row of each Braille dot. A cell has two across and four down.
fn dots(picture: [List<Char>]) -> List<(Int, Int)> {
  var found = List<(Int, Int)>()
  for row, line in picture {
    for column, glyph in line {
      if glyph is not '⠁'..='⣿' { continue }
      for bit, (x, y) in [(0, 0), (0, 1), (0, 2), (1, 0), (1, 1), (1, 2), (0, 3), (1, 3)] {
        if ((Int(glyph) >> bit) & 1) == 1 { found.push((column * 2 + x, row * 4 + y)) }
      }
    }
  }

  found
}

// Measures the sketch by the walls that it draws around an empty room. `west` is the dot of the
// west wall.
data Ruler { west: Int, dots_per_millimeter: F64 }

fn Ruler.of(room: plan.Room) -> Ruler {
  walls = dots(sketched(Review.of(Plan.new(room)), none))
  (some((west, 0)), some((east, south))) =
    (walls.min(), walls.max()) else panic("it draws the room")

  // The side that fills the sketch is a whole number of dots.
  is_deep = room.depth * (sketch_columns * 2 - 1) > room.width * (sketch_rows * 4 - 1)
  (count, length) = if is_deep { (south, room.depth) } else { (east - west, room.width) }
  Ruler { west, dots_per_millimeter: F64(count) / F64(length) }
}

// What's drawn within a centimeter of the place, since a card rounds its lengths.
fn Ruler.glyphs_at(self, picture: [List<Char>], east: F64, south: F64) -> List<Char> {
  var glyphs = List<Char>()
  for y in [south - 10.0, south, south + 10.0] {
    line = picture.get(geometry.rounded(y * @dots_per_millimeter) / 4) else continue
    for x in [east - 10.0, east, east + 10.0] {
      column = (@west + geometry.rounded(x * @dots_per_millimeter)) / 2
      if line.get(column) is some(glyph) { glyphs.push(glyph) }
    }
  }

  glyphs
}

test "the sketch has each thing where the room's card puts it" (seed: u64) {
  set_time_limit(120s)
  layout = some_plan(seed)
  found = Review.of(layout)
  (card, ruler) = (printed_cards(found)[0], Ruler.of(layout.room))
  for index, item in layout.items {
    entry = card.entry_for(item)
    mark = read_mark(entry)
    if item.kind is not :mirror(_) | :wall(_) {
      // What's selected is drawn on top.
      expect ruler.glyphs_at(sketched(found, index), mark.east, mark.south).has(mark.compass().1)
      continue
    }

    // Lines can't be told apart, so a wall or a mirror is drawn by itself. Its label may cover an
    // end, and a space in that would look like nothing drawn.
    picture = sketched(Review.of(sets.plan_of([Item { ..item, name: "X" }], layout.room)), none)
    (length, angle) = (millimeters(between(entry, ": ", " m ")), F64(mark.degrees).to_radians())
    for half in [-length / 2.0, length / 2.0] {
      ahead = if item.kind is :mirror(_) { 10.0 } else { 0.0 }
      east = mark.east + half * angle.cos() + ahead * angle.sin()
      south = mark.south + half * angle.sin() - ahead * angle.cos()
      if 10.0 < east < F64(layout.room.width - 10) and 10.0 < south < F64(layout.room.depth - 10) {
        expect ruler.glyphs_at(picture, east, south).any(glyph => glyph != ' ')
      }
    }
  }
}
