// The stairs, which climb to the right from each landing and turn back near the B flats' wall.
import markup
import ./enamel
import ./house { Floor }
import ./plan { Plan, Point, polyline, stairs_right }
import ./smell { Level, floor_of }

pub const foot_x = 600
const turn_x = 812
const ledge_width = 20
const steps_per_flight = 8

pub fn foot(plan: Plan, floor: Int) -> Point { plan.on_floor(floor, foot_x) }

// The turn is halfway up, unless it has to be level with an extra kitchen's floor.
fn turn(plan: Plan, floor: Floor) -> Point {
  ceiling = plan.on_ceiling(floor, stairs_right)
  halfway = ceiling.toward(plan.on_floor(floor, stairs_right), 0.5)
  Point { x: F64(turn_x), y: if plan.gaps_above.has(floor) { ceiling.y } else { halfway.y } }
}

pub fn at_level(plan: Plan, level: Level) -> Point {
  if level % 2 == 0 { foot(plan, floor_of(level)) } else { turn(plan, floor_of(level)) }
}

// Draws the two flights above a floor.
pub fn draw(plan: Plan, floor: Floor) -> Html {
  middle = turn(plan, floor)

  // A ledge that reached the wall anywhere else would seem to lead into the B flat's door.
  ledge_end = if plan.gaps_above.has(floor) { stairs_right } else { turn_x + ledge_width }
  """
    {flight(foot(plan, floor), middle)}{flight(middle, foot(plan, floor + 1))}
    <path class="ledge" d="M{middle.moved(-4, 0)}H{ledge_end}v14H{turn_x - 4}z" fill="{enamel.pink}"/>

    """
}

fn flight(bottom: Point, top: Point) -> Html {
  var outline: List<Point> = [bottom]
  for step in 1..=steps_per_flight {
    next = bottom.toward(top, F64(step) / F64(steps_per_flight))
    outline.push(Point { x: outline[outline.size - 1].x, y: next.y })
    outline.push(next)
  }

  outline.extend([top.moved(0, 14), bottom.moved(0, 14)])
  "<path d='{polyline(outline)}z' fill='{enamel.pink}'/>"
}
