// A room, and what the crew has placed in it. Lengths are in millimeters.
import json { Json }
import unicode
import ./geometry { Heading, Point }

// Sight lines are traced in exact 128-bit arithmetic, which has room for sizes up to this.
pub const max_length = 50_000

pub type RoomSide = Int where 1000 <= it <= max_length
pub type Length = Int where 200 <= it <= max_length

// A focal length in millimeters.
pub type Lens = Int where 8 <= it <= 400

// Full frame has no short name, since it goes without saying.
pub table Sensor    | width: Int | full_name: Str      | short_name: Str? {
  full_frame        | 36         | "full frame"        | none
  super_35          | 24         | "Super 35"          | "S35"
  micro_four_thirds | 18         | "Micro Four Thirds" | "MFT"
}

pub data Optics { lens: Lens, sensor: Sensor = :full_frame }

// The lenses are in the same proportion as the sensors, as 50 mm on Super 35 and 75 mm on full
// frame.
pub spec fn are_equivalent(optics: Optics, other: Optics) -> Bool {
  optics.lens * other.sensor.width == other.lens * optics.sensor.width
}

pub type Name = Text where is_name(it), "must be printable text with no space at either end"

pub type Kind =
  | speaker
  | bystander  // someone who is filmed but doesn't speak
  | camera(Optics)
  | lamp
  | stand
  | mirror(Length)
  | wall(Length)

// `at` is the item's middle. A wall or a mirror runs across its heading, and a mirror reflects on
// the side that it faces.
pub data Item { name: Name, kind: Kind, at: Point, heading: Heading }

pub Item is Json {
  version = 2

  fn upgrade(take old: ItemV1) -> Item {
    Item { name: old.name, kind: old.kind.upgraded(), at: old.at, heading: old.heading }
  }
}

// An item as it was saved before cameras had sensors.
data ItemV1 { name: Name, kind: KindV1, at: Point, heading: Heading }
pub ItemV1 is Json

type KindV1 = speaker | bystander | camera(Lens) | lamp | stand | mirror(Length) | wall(Length)

fn KindV1.upgraded(self) -> Kind {
  claim if self is :camera(lens) { result == :camera(Optics { lens, sensor: :full_frame }) }

  match self {
    :speaker => :speaker
    :bystander => :bystander
    :camera(lens) => :camera(Optics { lens, sensor: :full_frame })
    :lamp => :lamp
    :stand => :stand
    :mirror(length) => :mirror(length)
    :wall(length) => :wall(length)
  }
}

// The north-west corner is at (0, 0).
pub data Room { width: RoomSide, depth: RoomSide }

pub type Plan { pub readonly room: Room, pub readonly items: List<Item> }
  // Everything is in the room.
  claim every item in @items { @room.holds(item.at) }
  // A report that names a mirror can mean only one.
  // allow(slow-guard): a plan is placed by hand, and tracing its shots takes longer than this.
  claim every i in 0..@items.size {
    every j in 0..i { @items[i].name != @items[j].name }
  }

pub Plan is Json { is_saved = true }

// Why a change to a plan wasn't made.
pub table Refusal  | message: Str {
  outside_room     | "That's outside the room."
  name_taken       | "Something else has that name."
  in_the_way       | "Something would be left outside the room. Move it first."
  room_size        | "A room's sides are from 1 m to 50 m."
  bad_name         | "A name can't be blank, or have control characters."
  nothing_selected | "Add something first."
  nobody_to_face   | "There's nobody to face."
  not_a_person     | "Only a person can speak."
  no_sensor        | "Only a camera has a sensor."
  no_size          | "Only a lens, a wall or a mirror can be made longer or shorter."
  at_limit         | "That's as far as it goes."
  nothing_to_undo  | "There's nothing to undo."
  nothing_to_redo  | "There's nothing to redo."
}

fn is_name(text: Str) -> Bool {
  not text.is_empty()
    and unicode.trim(text) == text
    and not text.chars.any(c => c.is_unsafe_to_print())
}

pub fn Kind.is_person(self) -> Bool { self is :speaker | :bystander }
pub fn Kind.is_equipment(self) -> Bool { self is :camera(_) | :lamp | :stand }

pub table noun(kind: Kind) -> Str {
  :speaker or :bystander => "Person"
  :camera(_)             => "Camera"
  :lamp                  => "Lamp"
  :stand                 => "Stand"
  :mirror(_)             => "Mirror"
  :wall(_)               => "Wall"
}

pub fn Room.holds(self, point: Point) -> Bool { 0 <= point.x <= @width and 0 <= point.y <= @depth }

pub fn Plan.new(room: Room = Room { width: 5000, depth: 4000 }) -> Plan { Plan { room, items: [] } }

// Returns the first of "Lamp 1", "Lamp 2" and so on that isn't in use.
pub fn Plan.free_name(self, kind: Kind) -> Name {
  var number = 1
  while @has_name("{noun(kind)} {number}") { number += 1 }
  "{noun(kind)} {number}"
}

// What a reader can see of a name.
fn appearance(name: Str) -> Text {
  var visible = ""
  for char in name.chars {
    if not unicode.is_default_ignorable(char) { visible.push_char(char) }
  }

  unicode.words(unicode.nfc(visible)).join(" ")
}

fn is_blank(name: Str) -> Bool { unicode.display_width(appearance(name)) == 0 }

// `owner` is an item whose own name doesn't count.
fn Plan.has_name(self, name: Str, owner: Size? = none) -> Bool {
  claim result or every i in 0..@items.size { owner == i or @items[i].name != name }

  wanted = appearance(name)
  for index, item in @items {
    if owner != index and appearance(item.name) == wanted { return true }
  }

  false
}

pub fn Plan.add(edit self, item: Item) {
  if not @room.holds(item.at) { fail Refusal.outside_room }
  if is_blank(item.name) { fail Refusal.bad_name }
  if @has_name(item.name) { fail Refusal.name_taken }
  @items.push(item)
}

pub fn Plan.replace(edit self, index: Size, item: Item) {
  require index < @items.size

  if not @room.holds(item.at) { fail Refusal.outside_room }
  if item.name != @items[index].name {
    if is_blank(item.name) { fail Refusal.bad_name }
    if @has_name(item.name, owner: index) { fail Refusal.name_taken }
  }

  @items[index] = item
}

pub fn Plan.remove(edit self, index: Size) {
  require index < @items.size

  _ = @items.remove(index)
}

pub fn Plan.resize(edit self, room: Room) {
  if not @items.all(item => room.holds(item.at)) { fail Refusal.in_the_way }
  @room = room
}
