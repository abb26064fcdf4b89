import json
import ./sets { camera, item, kitchen, plan_of }

test "a new item gets the first number that's free" {
  var lit = plan_of([item("Lamp 1", :lamp, 0, 0), item("Lamp 2", :lamp, 5000, 4000)])
  expect lit.free_name(:lamp) == "Lamp 3" and lit.free_name(camera(35)) == "Camera 1"
  lit.remove(0)
  expect lit.free_name(:lamp) == "Lamp 1"
}

test "nothing can be left outside the room" {
  var lit = plan_of([item("Key", :lamp, 4500, 1000)])
  expect lit.add(item("Fill", :lamp, 5010, 0)) fails :outside_room
  expect lit.replace(0, item("Key", :lamp, 4500, -10)) fails :outside_room
  expect lit.resize(Room { width: 4400, depth: 4000 }) fails :in_the_way
  lit.resize(Room { width: 4500, depth: 1000 })
  expect lit.items == [item("Key", :lamp, 4500, 1000)]
}

test "two things can't share a name" {
  var lit = plan_of([item("Key", :lamp, 500, 500), item("Fill", :lamp, 900, 500)])
  expect lit.add(item("Key", :stand, 100, 100)) fails :name_taken
  expect lit.replace(1, item("Key", :lamp, 900, 500)) fails :name_taken
}

test "a name is one printable line" {
  expect is_name("Zoë") and is_name("田中 さん")
  expect not is_name(each("", " ", "Ann ", "A\nB", "A\tB", "\x1b[2J"))
}

test "nothing that doesn't show makes a new name, whether a thing is added or renamed" {
  var lit = plan_of([item("Lamp 1", :lamp, 500, 500), item("Fill", :lamp, 900, 500)])
  for code in 0..0xe1000 {
    char = Char.of(u32(code)) else continue
    if char.is_unsafe_to_print() or not (char.is_space() or unicode.is_default_ignorable(char)) {
      continue
    }

    twin = item("Lamp {char}1", :lamp, 100, 100)
    expect lit.add(twin) fails :name_taken
    expect lit.replace(1, twin) fails :name_taken
    expect plan_of([twin]).free_name(:lamp) == "Lamp 2"
    if Name.of("{char}") is some(blank) {
      expect lit.add(item(blank, :lamp, 100, 100)) fails :bad_name
      expect lit.replace(1, item(blank, :lamp, 100, 100)) fails :bad_name
    }
  }
}

test "names that look different are allowed, and so is a new spelling of a thing's own" {
  var cast = plan_of([item("Zo\u{eb}", :speaker, 500, 500)])
  for name in ["Zoe", "zo\u{eb}", "Zo \u{eb}", "田中"] { cast.add(item(name, :speaker, 900, 500)) }
  cast.replace(0, item("Zoe\u{308}", :speaker, 500, 500))
  expect cast.items.size == 5 and cast.items[0].name == "Zoe\u{308}"
}

test "a file whose names look blank or alike still opens, and its things can be moved" {
  saved = json.encode(plan_of([item("A", :lamp, 500, 500), item("B", :lamp, 900, 500)]))
  var lit = json.decode_saved<Plan>(saved.replace(`"B"`, each(`"A\u200b"`, `"\u200b"`)))
  for index in 0..2 {
    lit.replace(index, item(copy lit.items[index].name, :lamp, 100, 100))
  }

  expect lit.items.all(moved => moved.at == Point { x: 100, y: 100 })
}

test "the kitchen as it was saved before sensors opens, with its cameras full frame" {
  saved = """
    \{
      "room": \{"width": 5000, "depth": 4000},
      "items": [
        \{"name": "Camera 1", "kind": \{"camera": 28}, "at": \{"x": 2500, "y": 3800}, "heading": 0},
        \{"name": "Camera 2", "kind": \{"camera": 85}, "at": \{"x": 4000, "y": 2700}, "heading": 299},
        \{"name": "Camera 3", "kind": \{"camera": 85}, "at": \{"x": 500, "y": 700}, "heading": 107},
        \{"name": "Ann", "kind": "speaker", "at": \{"x": 1800, "y": 1500}, "heading": 90},
        \{"name": "Ben", "kind": "speaker", "at": \{"x": 3200, "y": 1500}, "heading": 270},
        \{"name": "Lamp 1", "kind": "lamp", "at": \{"x": 3300, "y": 3200}, "heading": 315},
        \{"name": "Stand 1", "kind": "stand", "at": \{"x": 400, "y": 3500}, "heading": 0},
        \{"name": "Mirror 1", "kind": \{"mirror": 1000}, "at": \{"x": 2700, "y": 0}, "heading": 180},
        \{"name": "Wall 1", "kind": \{"wall": 1200}, "at": \{"x": 600, "y": 2900}, "heading": 0}
      ]
    }
    """
  expect json.decode_saved<Plan>(saved) == kitchen()
}

// A plan of one item, in the file's first version.
fn saved_without_sensors(kind: Str) -> Text {
  `{"room":{"width":5000,"depth":4000},"items":[{"name":"A","kind":`
    + kind
    + `,"at":{"x":1,"y":2},"heading":3}]}`
}

test "a silent person, and a camera with any lens, open as they were saved before sensors" {
  expect json.decode_saved<Plan>(saved_without_sensors(`"bystander"`)).items
    == [item("A", :bystander, 1, 2, 3)]
  for lens in 8..=400 {
    expect json.decode_saved<Plan>(saved_without_sensors(`{"camera":` + "{lens}}")).items
      == [item("A", camera(lens, :full_frame), 1, 2, 3)]
  }
}

test "a camera's sensor is saved with the plan" {
  layout = plan_of([item("A", camera(50, each(Sensor.all)), 500, 500)])
  expect json.decode_saved<Plan>(json.encode(layout)) == layout
}
