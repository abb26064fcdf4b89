// A slow model of a room, which bounces one ray of light at a time. It starts from the plan, with
// the sizes that NOTES.md gives, and calls none of the program's code, so one slip can't change
// both.
import vectors { Vec2, vec2 }
import ./plan { Item, Plan }

type Place = Vec2<F64>

// An item, and the mirror that it's seen in.
pub type Seen = (Size, Size?)

data Segment { from: Place, to: Place }
data Obstacle { segment: Segment, mirror: Size? = none }
data Figure { item: Size, sides: List<Segment> }

pub type Model { items: List<Item>, obstacles: List<Obstacle>, figures: List<Figure> }

// Distances that differ by less than this many millimeters are a tie.
const tie = 0.000_001

pub fn Model.of(layout: Plan) -> Model {
  (width, depth) = (F64(layout.room.width), F64(layout.room.depth))
  floor = ring([vec2(0.0, 0.0), vec2(0.0, depth), vec2(width, depth), vec2(width, 0.0)])
  var walls = floor.map(segment => Obstacle { segment })
  var mirrors = List<Obstacle>(), figures = List<Figure>()
  for index, item in layout.items {
    match item.kind {
      :speaker | :bystander => figures.push(Figure { item: index, sides: outline(item, 440.0) })
      :camera(_) | :lamp => figures.push(Figure { item: index, sides: outline(item, 300.0) })
      :stand => figures.push(Figure { item: index, sides: outline(item, 160.0) })
      :wall(length) => walls.push(Obstacle { segment: panel(item, length, 0.0) })
      :mirror(length) =>
        mirrors.push(Obstacle { segment: panel(item, length, 10.0), mirror: index })
    }
  }

  Model { items: layout.items, obstacles: walls + mirrors, figures }
}

// The place that's this far in front of the item's middle, and this far to its right.
fn beside(item: Item, ahead: F64, right: F64) -> Place {
  angle = F64(item.heading).to_radians()
  middle(item)
    + vec2(ahead * angle.sin() + right * angle.cos(), right * angle.sin() - ahead * angle.cos())
}

fn middle(item: Item) -> Place { vec2(F64(item.at.x), F64(item.at.y)) }
fn to_millimeter(place: Place) -> Place { vec2(place.x.round(), place.y.round()) }

fn panel(item: Item, length: Int, ahead: F64) -> Segment {
  half = F64(length) / 2.0
  Segment {
    from: to_millimeter(beside(item, ahead, half)),
    to: to_millimeter(beside(item, ahead, -half)),
  }
}

fn outline(item: Item, across: F64) -> List<Segment> {
  compass = [(1, 0), (1, 1), (0, 1), (-1, 1), (-1, 0), (-1, -1), (0, -1), (1, -1)]
  ring(compass.map(((x, y)) => {
    to_millimeter(middle(item) + vec2(F64(x), F64(y)).normalize_or_zero().scale(across / 2.0))
  }))
}

fn ring(corners: [Place]) -> List<Segment> {
  List.filled_by(corners.size, i => Segment {
    from: corners[i],
    to: corners[(i + 1) % corners.size],
  })
}

fn Segment.normal(self) -> Place { vec2(@to.y - @from.y, @from.x - @to.x).normalize_or_zero() }

fn Segment.distance(self, from: Place, toward: Place) -> F64? {
  (start, along) = (@from - from, @to - @from)
  distance = start.cross(along) / toward.cross(along)
  share = start.cross(toward) / toward.cross(along)
  if distance > tie and 0.0 <= share <= 1.0 { distance } else { none }
}

fn Model.shine(self, from: Place, toward: Place, via: Size?) -> List<Seen> {
  var limit = F64.infinity(), nearest: Obstacle? = none
  for obstacle in @obstacles {
    if obstacle.segment.distance(from, toward) is some(distance) and distance < limit - tie {
      (limit, nearest) = (distance, obstacle)
    }
  }

  var found = List<Seen>()
  for figure in @figures {
    if figure.sides.any(side => side.distance(from, toward) is some(d) and d < limit - tie) {
      found.push((figure.item, via))
    }
  }

  if via is none and nearest is some(obstacle) and obstacle.mirror is some(mirror) {
    normal = obstacle.segment.normal()
    facing = beside(@items[mirror], 1.0, 0.0) - middle(@items[mirror])
    if toward.dot(normal) * facing.dot(normal) < 0.0 {
      bounced = toward - normal.scale(2.0 * toward.dot(normal))
      found.append(@shine(from + toward.scale(limit), bounced, mirror))
    }
  }

  found
}

fn focal_length(camera: Item) -> F64 {
  :camera(lens) = camera.kind else panic("only a camera has a picture")
  F64(lens * 1000)
}

// A column is a micrometer of the sensor, which is 36 mm wide.
pub fn Model.seen_at(self, camera: Size, column: Int) -> List<Seen> {
  eye = middle(@items[camera])
  pictured = beside(@items[camera], focal_length(@items[camera]), F64(column - 18_000))
  found = @shine(eye, (pictured - eye).normalize_or_zero(), none)
  found.filter(((item, mirror)) => item != camera or mirror is not none)
}
