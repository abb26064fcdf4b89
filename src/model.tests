// A slow model of a room, which bounces one ray of light at a time. It starts from the plan, with
// the sizes that NOTES.md gives, and calls none of the program's code, so one slip can't change
// both.
import vectors { Vec2, vec2 }
import ./plan { Item, Optics, Plan }

type Place = Vec2<F64>

// An item, and the mirror that it's seen in.
pub type Seen = (Size, Size?)

data Segment { from: Place, to: Place }
data Obstacle { segment: Segment, mirror: Size? = none }
data Figure { item: Size, sides: List<Segment> }

pub type Model { size: Place, items: List<Item>, obstacles: List<Obstacle>, figures: List<Figure> }

// Distances that differ by less than this many millimeters are a tie.
const tie = 0.000_001

pub fn Model.of(layout: Plan) -> Model {
  (width, depth) = (F64(layout.room.width), F64(layout.room.depth))
  floor = ring([vec2(0.0, 0.0), vec2(0.0, depth), vec2(width, depth), vec2(width, 0.0)])
  var walls = floor.map(segment => Obstacle { segment })
  var mirrors = List<Obstacle>(), figures = List<Figure>()
  for index, item in layout.items {
    match item.kind {
      :speaker | :bystander => figures.push(Figure { item: index, sides: outline(item, 440.0) })
      :camera(_) | :lamp => figures.push(Figure { item: index, sides: outline(item, 300.0) })
      :stand => figures.push(Figure { item: index, sides: outline(item, 160.0) })
      :wall(length) => walls.push(Obstacle { segment: panel(item, length, 0.0) })
      :mirror(length) =>
        mirrors.push(Obstacle { segment: panel(item, length, 10.0), mirror: index })
    }
  }

  Model { size: vec2(width, depth), items: layout.items, obstacles: walls + mirrors, figures }
}

// A step forward from the item's middle, and to its right.
fn step(item: Item, ahead: F64, right: F64) -> Place {
  front = F64(item.heading).to_radians()
  side = F64((item.heading + 90) % 360).to_radians()
  vec2(front.sin(), -front.cos()).scale(ahead) + vec2(side.sin(), -side.cos()).scale(right)
}

fn middle(item: Item) -> Place { vec2(F64(item.at.x), F64(item.at.y)) }

// A corner is a whole number of millimeters from its item's middle, and a half rounds outward.
fn corner(item: Item, offset: Place) -> Place {
  middle(item) + vec2(offset.x.round(), offset.y.round())
}

fn panel(item: Item, length: Int, ahead: F64) -> Segment {
  half = F64(length) / 2.0
  Segment {
    from: corner(item, step(item, ahead, half)),
    to: corner(item, step(item, ahead, -half)),
  }
}

fn outline(item: Item, across: F64) -> List<Segment> {
  compass = [(1, 0), (1, 1), (0, 1), (-1, 1), (-1, 0), (-1, -1), (0, -1), (1, -1)]
  ring(compass.map(((x, y)) => {
    corner(item, vec2(F64(x), F64(y)).normalize_or_zero().scale(across / 2.0))
  }))
}

fn ring(corners: [Place]) -> List<Segment> {
  List.filled_by(corners.size, i => Segment {
    from: corners[i],
    to: corners[(i + 1) % corners.size],
  })
}

fn Segment.normal(self) -> Place { vec2(@to.y - @from.y, @from.x - @to.x).normalize_or_zero() }

fn Segment.distance(self, from: Place, toward: Place) -> F64? {
  (start, along) = (@from - from, @to - @from)
  distance = start.cross(along) / toward.cross(along)
  share = start.cross(toward) / toward.cross(along)
  if distance > tie and 0.0 <= share <= 1.0 { distance } else { none }
}

fn Model.is_indoors(self, place: Place) -> Bool {
  0.0 < place.x < @size.x and 0.0 < place.y < @size.y
}

// Where light stops, and how far it has come.
fn Model.first_obstacle(self, from: Place, toward: Place) -> (F64, Obstacle?) {
  var limit = F64.infinity(), nearest: Obstacle? = none
  for obstacle in @obstacles {
    if obstacle.segment.distance(from, toward) is some(distance) and distance < limit - tie {
      (limit, nearest) = (distance, obstacle)
    }
  }

  (limit, nearest)
}

fn Model.shine(self, from: Place, toward: Place, via: Size?) -> List<Seen> {
  (limit, nearest) = @first_obstacle(from, toward)

  // Nothing is lit outside the room.
  end = from + toward.scale(limit)
  if not @is_indoors((from + end).scale(0.5)) { return [] }

  var found = List<Seen>()
  for figure in @figures {
    if figure.sides.any(side => side.distance(from, toward) is some(d) and d < limit - tie) {
      found.push((figure.item, via))
    }
  }

  if via is none and nearest is some(obstacle) and obstacle.mirror is some(mirror) {
    normal = obstacle.segment.normal()
    facing = step(@items[mirror], 1.0, 0.0)
    if toward.dot(normal) * facing.dot(normal) < 0.0 {
      bounced = toward - normal.scale(2.0 * toward.dot(normal))
      found.append(@shine(end, bounced, mirror))
    }
  }

  found
}

fn optics_of(camera: Item) -> Optics {
  :camera(optics) = camera.kind else panic("only a camera has a picture")
  optics
}

// In micrometers.
fn focal_length(camera: Item) -> F64 { F64(optics_of(camera).lens * 1000) }

// In millimeters.
fn sensor_width(camera: Item) -> F64 {
  match optics_of(camera).sensor {
    :full_frame => 36.0
    :super_35 => 24.0
    :micro_four_thirds => 18.0
  }
}

// In micrometers. Any sensor has 36,000 columns.
fn column_width(camera: Item) -> F64 { sensor_width(camera) / 36.0 }

pub fn Model.seen_at(self, camera: Size, column: Int) -> List<Seen> {
  right = F64(column - 18_000) * column_width(@items[camera])
  sight = step(@items[camera], focal_length(@items[camera]), right)
  found = @shine(middle(@items[camera]), sight.normalize_or_zero(), none)
  found.filter(((item, mirror)) => item != camera or mirror is not none)
}

// Where something at this place appears to be.
fn Model.apparent(self, place: Place, mirror: Size?) -> Place {
  if mirror is none { return place }
  glass = @obstacles.first_where(obstacle => obstacle.mirror == mirror) else panic("it's a mirror")
  normal = glass.segment.normal()
  place - normal.scale(2.0 * (place - glass.segment.from).dot(normal))
}

// The column in which the item's middle would be if nothing hid it, or none if that's out of frame.
pub fn Model.column_of(self, camera: Size, seen: Seen) -> Int? {
  sight = @apparent(middle(@items[seen.0]), seen.1) - middle(@items[camera])
  angle = sight.x.atan2(-sight.y) - F64(@items[camera].heading).to_radians()
  if angle.cos() <= 0.0 { return none }
  right = focal_length(@items[camera]) * angle.tan()
  (18_000.0 + right / column_width(@items[camera])).round().to_int(0, 36_000)
}

// Each person and piece of equipment, directly and in each mirror.
pub fn Model.ways_to_be_seen(self) -> List<Seen> {
  var ways = List<Seen>()
  for figure in @figures {
    ways.push((figure.item, none))
    for obstacle in @obstacles {
      if obstacle.mirror is not none { ways.push((figure.item, obstacle.mirror)) }
    }
  }

  ways
}

// The mark for the way that someone looks, which is the way that they'd move in the picture if they
// walked forward. It's the person that's reflected here, where the program reflects the camera.
pub fn Model.gaze(self, camera: Size, seen: Seen) -> Char {
  person = @items[seen.0]
  here = @apparent(middle(person), seen.1)
  walk = @apparent(middle(person) + step(person, 1000.0, 0.0), seen.1) - here
  sight = (here - middle(@items[camera])).normalize_or_zero()
  rightward = walk.dot(vec2(-sight.y, sight.x))
  if rightward.abs() < 1000.0 * F64(3).to_radians().sin() - tie {
    return if walk.dot(sight) < 0.0 { '•' } else { '↑' }
  }

  if rightward > 0.0 { '→' } else { '←' }
}

pub fn Model.distance(self, camera: Size, seen: Seen) -> F64 {
  (@apparent(middle(@items[seen.0]), seen.1) - middle(@items[camera])).length()
}

// The true distance, to the nearest centimeter and halves up. A reflection's way is unfolded, as
// a step along the glass and the two steps across to it.
pub fn Model.centimeters(self, camera: Size, seen: Seen) -> F64 {
  (eye, there) = (middle(@items[camera]), middle(@items[seen.0]))
  var way = there - eye
  if seen.1 is some(mirror) {
    (along, across) = (step(@items[mirror], 0.0, 1.0), step(@items[mirror], 1.0, 0.0))
    glass = middle(@items[mirror]) + across.scale(10.0)
    way = vec2(way.dot(along), (eye - glass).dot(across) + (there - glass).dot(across))
  }

  ((way.length() + 5.0 + tie / 10.0) / 10.0).floor()
}

// The picture's width at the item in centimeters, from the distance that a card gives.
pub fn Model.width(self, camera: Size, seen: Seen) -> F64 {
  printed = @centimeters(camera, seen)
  (printed * sensor_width(@items[camera]) / F64(optics_of(@items[camera]).lens)).round()
}

// The angle between two cameras in degrees, from the middle of the item or of its reflection.
pub fn Model.angle(self, camera: Size, other: Size, seen: Seen) -> F64 {
  here = @apparent(middle(@items[seen.0]), seen.1)
  (first, second) = (middle(@items[camera]) - here, middle(@items[other]) - here)
  turn = (first.x.atan2(first.y) - second.x.atan2(second.y)).abs().to_degrees()
  min(turn, 360.0 - turn)
}

// The person who's first of those along a line of sight, by the millimeters to their middle. Light
// meets all that's on this side of a mirror before anything that's in it.
pub fn Model.foremost(self, camera: Size, there: [Seen]) -> Seen? {
  people = there.filter(seen => @items[seen.0].kind is :speaker | :bystander)
  direct = people.filter(seen => seen.1 is none)
  (if direct.is_empty() { people } else { direct }).min_by(seen => @distance(camera, seen).round())
}

// All that's on the line of sight to someone's own middle, or none if that isn't in the picture.
// The line is turned by `nudge` radians.
pub fn Model.seen_with_middle(self, camera: Size, seen: Seen, nudge: F64) -> List<Seen>? {
  _ = try @column_of(camera, seen)
  eye = middle(@items[camera])
  sight = (@apparent(middle(@items[seen.0]), seen.1) - eye).normalize_or_zero()
  toward = sight + vec2(-sight.y, sight.x).scale(nudge)
  var (reach, obstacle) = @first_obstacle(eye, toward)
  if not @is_indoors(eye + toward.scale(reach / 2.0)) { return none }

  // A nudge moves the end of the line a little, and a middle that's right on a wall still shows.
  (distance, slack) = (@distance(camera, seen), 0.01)
  if seen.1 is not none {
    glass = try obstacle
    if glass.mirror != seen.1 or reach > distance + slack { return none }
    normal = glass.segment.normal()
    bounced = toward - normal.scale(2.0 * toward.dot(normal))
    reach += @first_obstacle(eye + toward.scale(reach), bounced).0
  }

  if reach < distance - slack { none } else { @shine(eye, toward, none) }
}

// A wall or a mirror's glass where a tape measure would find it, with nothing rounded.
fn true_panel(item: Item) -> Segment? {
  (length, ahead) = match item.kind {
    :wall(size) => (F64(size), 0.0)
    :mirror(size) => (F64(size), 10.0)
    else => return none
  }

  Segment {
    from: middle(item) + step(item, ahead, length / 2.0),
    to: middle(item) + step(item, ahead, -length / 2.0),
  }
}

// Whether someone who ran a finger along the mirror's glass would leave the room, or meet a wall
// anywhere but at the end of one or the other.
pub fn Model.pokes_through_wall(self, mirror: Size) -> Bool {
  glass = true_panel(@items[mirror]) else panic("it's a mirror")
  for end in [glass.from, glass.to] {
    if min(end.x, end.y) < -tie or max(end.x - @size.x, end.y - @size.y) > tie { return true }
  }

  @items.any(item => {
    if item.kind is not :wall(_) or (item.heading - @items[mirror].heading) % 180 == 0 {
      return false
    }

    wall = true_panel(item) else panic("it's a wall")
    [(glass, wall), (wall, glass)].all(((path, other)) => {
      along = path.to - path.from
      other.distance(path.from, along.normalize_or_zero()) is some(d) and d < along.length() - tie
    })
  })
}
