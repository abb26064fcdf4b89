import ./sets { camera }

fn after(changes: [Change]) -> Editor {
  var desk = Editor.new(Plan.new())
  for change in changes { desk.apply(change) }
  desk
}

test "the first two speakers land facing each other" {
  [first, second] =
    after([:add(:speaker), :add(:speaker)]).layout.items else panic("two were added")
  expect first.at.heading_to(second.at) == first.heading
  expect second.at.heading_to(first.at) == second.heading
}

test "new things don't land on each other, until the room is full" {
  items = after(List.filled(60, Change.add(:lamp))).layout.items
  expect items.size == 60 and Set.of(items[..20].map(item => (item.at.x, item.at.y))).size == 20
}

test "a move stops at the wall" {
  desk = after([:add(:lamp), :alter(:move(-9000, 9000))])
  expect desk.selected_item()?.at == Point { x: 0, y: 4000 }
}

test "lenses step through the usual lengths, and walls by 20 cm" {
  expect after([:add(camera(50)), :alter(:lengthen)]).selected_item()?.kind == camera(70)
  expect after([:add(camera(32)), :alter(:shorten)]).selected_item()?.kind == camera(28)
  expect after([:add(:wall(1000)), :alter(:lengthen)]).selected_item()?.kind == :wall(1200)
  expect after([:add(camera(400)), :alter(:lengthen)]) fails :at_limit
  expect after([:add(:mirror(200)), :alter(:shorten)]) fails :at_limit
  expect after([:add(:lamp), :alter(:shorten)]) fails :no_size
}

test "sensors go round in order and keep the lens, and each is one step of undo" {
  var desk = after([:add(camera(400))])
  round: [Sensor; 4] = [:full_frame, :super_35, :micro_four_thirds, :full_frame]
  for sensor in round[1..] {
    desk.apply(:alter(:next_sensor))
    expect desk.selected_item()?.kind == camera(400, sensor)
  }

  for sensor in reverse round[..3] {
    desk.undo()
    expect desk.selected_item()?.kind == camera(400, sensor)
  }
}

test "a lens has the same steps and limits on any sensor, and keeps it" {
  sensor = each(Sensor.all)
  expect after([:add(camera(50, sensor)), :alter(:lengthen)]).selected_item()?.kind
    == camera(70, sensor)
  expect after([:add(camera(50, sensor)), :alter(:shorten)]).selected_item()?.kind
    == camera(40, sensor)
  expect after([:add(camera(400, sensor)), :alter(:lengthen)]) fails :at_limit
  expect after([:add(camera(8, sensor)), :alter(:shorten)]) fails :at_limit
}

test "only a camera has a sensor" {
  kind: Kind = each(:speaker, :bystander, :lamp, :stand, :mirror(1000), :wall(1000))
  expect after([:add(kind), :alter(:next_sensor)]) fails :no_sensor
}

test "a camera faces each speaker in turn, and the point between them" {
  var desk = after([:add(:speaker), :add(:speaker), :add(camera(35)), :alter(:turn(-90))])
  for expected in [14, 37, 51, 14] {
    desk.apply(:alter(:face_next))
    expect desk.selected_item()?.heading == expected
  }

  expect after([:add(:speaker), :alter(:face_next)]) fails :nobody_to_face
}

test "a name is trimmed, and can't be blank" {
  expect after([:add(:speaker), :alter(:rename(" Ann "))]).selected_item()?.name == "Ann"
  expect after([:add(:speaker), :alter(:rename(" "))]) fails :bad_name
}

test "a name that shows as nothing is blank" {
  expect after([:add(:speaker), :alter(:rename("\u{200b}"))]) fails :bad_name
}

test "a name is taken however its accents are typed" {
  expect after([
    :add(:speaker),
    :alter(:rename("Zo\u{eb}")),
    :add(:speaker),
    :alter(:rename("Zoe\u{308}")),
  ]) fails :name_taken
}

test "a run of moves is undone at once" {
  var desk = after([:add(:lamp), :alter(:move(100, 0)), :alter(:move(0, 100))])
  desk.undo()
  expect desk.layout == after([:add(:lamp)]).layout
}

type Picks = List<u8> where it.size <= 100

test "any changes can all be undone and redone, and one that's refused does nothing" (
  picks: Picks,
) {
  changes: List<Change> = [
    :add(:speaker),
    :add(camera(35)),
    :add(:wall(400)),
    :remove,
    :resize_room(-1000, 0),
    :alter(:move(500, 0)),
    :alter(:turn(15)),
    :alter(:face_next),
    :alter(:shorten),
    :alter(:next_sensor),
    :alter(:toggle_speaking),
    :alter(:rename("Ann")),
  ]
  var desk = Editor.new(Plan.new())
  for pick in picks {
    if pick >= 200 { desk.select_next(-1) }
    before = desk
    desk.apply(changes[pick % changes.size]) catch _ { expect desk == before }
    expect (desk.selected_item() is none) == desk.layout.items.is_empty()
  }

  final = desk.layout
  while not desk.past.is_empty() { desk.undo() }
  expect desk.layout == Plan.new()
  while not desk.future.is_empty() { desk.redo() }
  expect desk.layout == final
}
