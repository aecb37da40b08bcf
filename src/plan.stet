// Where things go on the poster, and how the wall bends apart around an extra kitchen.
import ./house { Floor, Side }

// The side of one square of the wall.
pub const tile = 40

// From left to right: the A flats, the stairwell and the B flats.
pub const house_left = 200
pub const stairs_left = 520
pub const stairs_right = 880
pub const house_right = 1200

const roof_room = 250
const usual_storey = 200

// Gaps that are close together squeeze the storeys between them, so those start out taller.
const crowded_storey = 320

// A gap is shaped like an eye, and is widest in the middle of the B flats.
pub const gap_center = (stairs_right + house_right) / 2
pub const gap_half_width = 340
const gap_half_height = 92.0

// The tiles make room by squeezing up, less and less, over this distance from the gap.
const squeeze_distance = 640.0

pub data Point { x: F64, y: F64 }

pub Point is Shown {
  fn text(self) -> Text { "{@x.to_fixed(1)} {@y.to_fixed(1)}" }
}

pub fn Point.moved(self, right: Int, down: Int) -> Point {
  Point { x: @x + F64(right), y: @y + F64(down) }
}

pub fn Point.toward(self, other: Point, fraction: F64) -> Point {
  Point { x: @x + (other.x - @x) * fraction, y: @y + (other.y - @y) * fraction }
}

pub fn Point.distance_to(self, other: Point) -> F64 { (other.x - @x).hypot(other.y - @y) }

// Returns a path's data for a line through these points.
pub fn polyline(points: [Point]) -> Text { "M" + points.map(point => "{point}").join(" ") }

pub type Plan {
  pub readonly floors: Floor,
  pub readonly storey: Int,
  pub readonly eaves: Int,
  pub readonly gaps_above: List<Floor>,
}

// Places the house below `top`, with a gap above each of these floors, which are in rising order.
pub fn Plan.new(floors: Floor, top: Int, take gaps_above: List<Floor>) -> Plan {
  is_crowded = gaps_above.any(low => gaps_above.any(high => low < high <= low + 3))
  storey = if is_crowded { crowded_storey } else { usual_storey }
  Plan { floors, storey, eaves: (top + roof_room).round_up(tile), gaps_above }
}

// Returns the height of a floor before any bending. The floor above the top one is the attic's.
pub fn Plan.floor_y(self, floor: Int) -> Int { @eaves + (@floors + 1 - floor) * @storey }

pub fn Plan.street(self) -> Int { @floor_y(1) }

// Returns where a point of the unbent wall ends up. A point on a gap's seam goes with the upper
// lip.
pub fn Plan.bend(self, x: F64, y: F64) -> Point {
  across = min((x - F64(gap_center)).abs() / F64(gap_half_width), 1.0)
  opening = gap_half_height * (1.0 - across.powi(3)).powi(2)
  var shift = 0.0
  for above in @gaps_above {
    below_seam = y - F64(@floor_y(above + 1))
    push = opening * max(1.0 - below_seam.abs() / squeeze_distance, 0.0).powi(2)
    shift += if below_seam > 0.0 { push } else { -push }
  }

  Point { x, y: y + shift }
}

pub fn Plan.at(self, x: Int, y: Int) -> Point { @bend(F64(x), F64(y)) }

pub fn Plan.on_floor(self, floor: Int, x: Int) -> Point { @at(x, @floor_y(floor)) }

pub fn Plan.on_ceiling(self, floor: Int, x: Int) -> Point {
  @bend(F64(x), F64(@floor_y(floor + 1)) + 0.01)
}

// Returns points close enough together to draw a bent edge, from `left` to `right`.
pub fn edge(left: Int, right: Int, point_at: fn(Int) -> Point) -> List<Point> {
  var points = List<Point>()
  for x in left..right by tile / 2 { points.push(point_at(x)) }
  points.push(point_at(right))
  points
}

// The two flats mirror each other, so a place in one is measured from its outer wall.
pub fn flat_x(side: Side, from_outside: Int) -> Int {
  if side == :left { house_left + from_outside } else { house_right - from_outside }
}

test "a house with no gap isn't bent" (x: u16, y: u16) {
  expect Plan(6, 0, []).at(x, y) == Point { x: F64(x), y: F64(y) }
}

test "gaps anywhere leave headroom in every storey, and in each gap" (choice: u16) {
  var gaps_above = List<Floor>()
  for floor in 1..=16 {
    if (choice >> (floor - 1)) % 2 == 1 { gaps_above.push(floor) }
  }

  plan = Plan(16, 0, each(gaps_above, List.filled_by(16, i => Floor(i + 1))))
  for x in stairs_right..=house_right by tile {
    for floor in 1..=16 {
      expect plan.on_floor(floor, x).y - plan.on_ceiling(floor, x).y >= 130.0
      gap = plan.on_ceiling(floor, x).y - plan.on_floor(floor + 1, x).y
      expect if plan.gaps_above.has(floor) { gap >= 140.0 } else { gap < 0.1 }
    }
  }
}
