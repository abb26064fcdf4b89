// The changes that the crew can make to a plan, with undo.
import unicode
import ./geometry { Point, turned }
import ./plan {
  Item, Kind, Length, Lens, Name, Optics, Plan, Refusal, Room, RoomSide, Sensor, noun,
}

const lenses: List<Lens> = [
  8, 10, 12, 14, 16, 18, 21, 24, 28, 35, 40, 50, 70, 85, 100, 135, 200, 300, 400,
]

const length_step = 200

// New things are put on a grid of this size, and this far from others if there's room.
const placing_grid = 500
const elbow_room = 700

pub type Change = add(Kind) | remove | alter(Alteration) | resize_room(wider: Int, deeper: Int)

// A change to the selected item.
pub type Alteration =
  | move(east: Int, south: Int)
  | turn(degrees: Int)
  | face_next  // turn to the next person
  | lengthen   // a lens, a wall or a mirror
  | shorten
  | next_sensor
  | toggle_speaking
  | rename(Text)

data Version { layout: Plan, selected: Size? }

pub type Editor {
  pub readonly layout: Plan,
  pub readonly selected: Size?,
  past: List<Frozen<Version>> = [],
  future: List<Frozen<Version>> = [],
  // A run of moves is undone in one step.
  is_moving: Bool = false,
}

pub fn Editor.new(layout: Plan) -> Editor {
  Editor { layout, selected: if layout.items.is_empty() { none } else { 0 } }
}

pub fn Editor.selected_item(self) -> Item? { @layout.items[try @selected] }

pub fn Editor.select_next(edit self, step: Int) {
  index = @selected else return
  @selected = (index + step).floor_mod(@layout.items.size)
  @is_moving = false
}

pub fn Editor.apply(edit self, change: Change) {
  before = @version()
  match change {
    :add(kind) => {
      @layout.add(new_item(@layout, kind))
      @selected = @layout.items.size - 1
    }
    :remove => {
      index = @selected else fail Refusal.nothing_selected
      @layout.remove(index)
      @selected = Size.of(min(index, @layout.items.size - 1))
    }
    :alter(alteration) => {
      index = @selected else fail Refusal.nothing_selected
      @layout.replace(index, altered(@layout, @layout.items[index], alteration))
    }
    :resize_room(wider, deeper) => {
      width = RoomSide.of(@layout.room.width + wider) else fail Refusal.room_size
      depth = RoomSide.of(@layout.room.depth + deeper) else fail Refusal.room_size
      @layout.resize(Room { width, depth })
    }
  }

  if @layout == before.layout { return }
  is_move = change is :alter(:move(_, _))
  if not (is_move and @is_moving) { @past.push(Frozen.of(before)) }
  @future.clear()
  @is_moving = is_move
}

pub fn Editor.undo(edit self) {
  earlier = @past.pop() else fail Refusal.nothing_to_undo
  @future.push(Frozen.of(@version()))
  @restore(earlier)
}

pub fn Editor.redo(edit self) {
  later = @future.pop() else fail Refusal.nothing_to_redo
  @past.push(Frozen.of(@version()))
  @restore(later)
}

fn Editor.version(self) -> Version { Version { layout: @layout, selected: @selected } }

fn Editor.restore(edit self, version: Frozen<Version>) {
  (@layout, @selected, @is_moving) = (version.layout, version.selected, false)
}

fn altered(layout: Plan, item: Item, alteration: Alteration) -> Item {
  match alteration {
    // A step that would leave the room stops at the wall.
    :move(east, south) => {
      x = (item.at.x + east).clamp(0, layout.room.width)
      y = (item.at.y + south).clamp(0, layout.room.depth)
      Item { ..item, at: Point { x, y } }
    }
    :turn(degrees) => Item { ..item, heading: turned(item.heading, degrees) }
    :face_next => {
      headings = targets(layout).filter_map(target => item.at.heading_to(target))
      heading =
        headings.min_by(next => turned(next, -item.heading - 1)) else fail Refusal.nobody_to_face
      Item { ..item, heading }
    }
    :lengthen => Item { ..item, kind: resized(item.kind, is_longer: true) }
    :shorten => Item { ..item, kind: resized(item.kind, is_longer: false) }
    :next_sensor => {
      :camera(optics) = item.kind else fail Refusal.no_sensor
      sensor = Sensor.all[(Int(optics.sensor) + 1) % Sensor.all.size]
      Item { ..item, kind: :camera(Optics { ..optics, sensor }) }
    }
    :toggle_speaking => {
      if not item.kind.is_person() { fail Refusal.not_a_person }
      Item { ..item, kind: if item.kind is :speaker { :bystander } else { :speaker } }
    }
    :rename(text) => Item { ..item, name: Name.of(unicode.trim(text)) else fail Refusal.bad_name }
  }
}

// The points that are worth facing: each person, and the middle of the speakers for a wide shot.
fn targets(layout: Plan) -> List<Point> {
  var points = layout.items.filter(item => item.kind.is_person()).map(item => item.at)
  speakers = layout.items.filter(item => item.kind is :speaker)
  if speakers.size >= 2 {
    x = speakers.sum(item => Int(item.at.x)) / speakers.size
    y = speakers.sum(item => Int(item.at.y)) / speakers.size
    points.push(Point { x, y })
  }

  points
}

fn resized(kind: Kind, is_longer: Bool) -> Kind {
  step = if is_longer { length_step } else { -length_step }
  match kind {
    :camera(optics) => :camera(Optics { ..optics, lens: next_lens(optics.lens, is_longer) })
    :mirror(length) => :mirror(Length.of(length + step) else fail Refusal.at_limit)
    :wall(length) => :wall(Length.of(length + step) else fail Refusal.at_limit)
    :speaker | :bystander | :lamp | :stand => fail Refusal.no_size
  }
}

fn next_lens(lens: Lens, is_longer: Bool) -> Lens {
  if is_longer {
    return lenses.first_where(next => next > lens) else fail Refusal.at_limit
  }

  lenses.last_where(next => next < lens) else fail Refusal.at_limit
}

// Where the first of each kind goes, as percentages of the room's width and depth.
table usual_place(kind: Kind) -> (Int, Int) {
  :speaker or :bystander => (30, 40)
  :camera(_)             => (20, 85)
  :lamp                  => (10, 60)
  :stand                 => (40, 65)
  :mirror(_)             => (70, 0)
  :wall(_)               => (20, 15)
}

// Every second one goes on the other side of the room, so that two speakers and two cameras make an
// interview as they land.
fn new_item(layout: Plan, kind: Kind) -> Item {
  room = layout.room
  (across, down) = usual_place(kind)
  is_second = layout.items.count(item => noun(item.kind) == noun(kind)) % 2 == 1
  x = room.width * (if is_second { 100 - across } else { across }) / 100
  at = free_spot(layout, Point { x, y: room.depth * down / 100 })
  stage = Point {
    x: room.width / 2,
    y: if kind.is_person() { at.y } else { room.depth * usual_place(:speaker).1 / 100 },
  }

  heading = if kind is :mirror(_) | :wall(_) { 180 } else { at.heading_to(stage) else 180 }
  Item { name: layout.free_name(kind), kind, at, heading }
}

// Returns `wanted` itself if the room is full.
fn free_spot(layout: Plan, wanted: Point) -> Point {
  var free = List<Point>()
  for y in 0..=layout.room.depth by placing_grid {
    for x in 0..=layout.room.width by placing_grid {
      spot = Point { x, y }
      if layout.items.all(item => item.at.distance_to(spot) >= elbow_room) { free.push(spot) }
    }
  }

  free.min_by(spot => spot.distance_to(wanted)) else wanted
}
