// The smell, as a butter-yellow glaze. Each room's glaze is clipped to that room, so it can only
// cross a door where a trail does.
import markup
import random
import ./extra_room
import ./house { Flat }
import ./plan { Plan, Point, edge, flat_x, polyline }
import ./plan { house_left, house_right, stairs_left, stairs_right }
import ./route { Leg, Room }
import ./scene { Scene }
import ./smell
import ./staircase

data Pool { center: Point, radius: F64 }

// The glaze goes on in coats, from the widest and palest.
table Coat | spread: F64 | color: Str {
  haze     | 2.1         | "#fef0b4"
  body     | 1.4         | "#fde48a"
  heart    | 0.75        | "#fad75c"
}

const pool_spacing = 22.0
const radius_at_pan = 15.0
const full_radius = 30.0
const nose_height = 40

pub fn draw(plan: Plan, scene: Scene) -> Html {
  var svg: Html = "", clip = 0
  for room, pools in pools_by_room(plan, scene) {
    clip += 1
    coats = Coat.all.map(coat => coat.draw(pools))
    svg.add("<clipPath id='room{clip}'><path d='{polyline(outline(plan, room))}z'/></clipPath>")
    svg.add("<g clip-path='url(#room{clip})'>{coats}</g>\n")
  }

  svg
}

fn pools_by_room(plan: Plan, scene: Scene) -> Map<Room, List<Pool>> {
  var rng = random.new(scene.legs.size), by_room = Map<Room, List<Pool>>()

  // Each pan of a dish that's followed has a little glaze over it, even if nobody smelled it.
  for flat in scene.glazed_stoves {
    pan = over_pan(plan, flat)
    by_room[:flat(flat)] = pour([pan, pan.moved(0, -44)], radius_at_pan, edit rng)
  }

  for leg in scene.legs {
    first_radius = if leg is :out_of(_) { radius_at_pan } else { full_radius }
    pools = pour(course(plan, leg), first_radius, edit rng)
    for room in leg.rooms() { by_room.get_or_insert(room, []).extend(pools) }
  }

  by_room
}

// Lays uneven pools along a line. They widen as they go.
fn pour(line: [Point], first_radius: F64, edit rng: random.Rng) -> List<Pool> {
  var pools = List<Pool>()
  for index in 1..line.size {
    (from, to) = (line[index - 1], line[index])
    count = (from.distance_to(to) / pool_spacing).to_int_clamped(1, 100)
    for step in 0..=count {
      center = from.toward(to, F64(step) / F64(count)).moved(rng.between(-6, 6), rng.between(-8, 8))
      radius = min(first_radius + F64(pools.size), full_radius) * (0.75 + 0.45 * rng.float())
      pools.push(Pool { center, radius })
    }
  }

  pools
}

fn Coat.draw(self, pools: [Pool]) -> Html {
  var circles = ""
  for pool in pools {
    radius = (pool.radius * @spread).to_int_clamped(1, 1000)
    circles.add("M{pool.center.moved(-radius, 0)}")
    circles.add("a1 1 0 0 0 {2 * radius} 0a1 1 0 0 0 {-2 * radius} 0")
  }

  "<path d='{circles}' fill='{@color}'/>"
}

fn over_pan(plan: Plan, flat: Flat) -> Point {
  x = flat_x(flat.side, 44)
  plan.on_floor(flat.floor, x).toward(plan.on_ceiling(flat.floor, x), 0.55)
}

// Returns the line that the smell follows.
fn course(plan: Plan, leg: Leg) -> List<Point> {
  match leg {
    :out_of(:flat(flat)) => [
      over_pan(plan, flat),
      plan.on_floor(flat.floor, flat_x(flat.side, 140)).moved(0, -96),
      plan.on_floor(flat.floor, flat_x(flat.side, 290)).moved(0, -nose_height),
      staircase.foot(plan, flat.floor).moved(0, -nose_height),
    ]
    :out_of(:extra(kitchen)) => [
      extra_room.on_floor(plan, kitchen.above, extra_room.stove_x + 12).moved(0, -112),
      extra_room.on_floor(plan, kitchen.above, 1040).moved(0, -104),
      extra_room.on_floor(plan, kitchen.above, stairs_right + 20).moved(0, -nose_height),
      staircase.at_level(plan, smell.turn_above(kitchen.above)).moved(0, -nose_height),
    ]
    :up(level) | :down(level) => [
      staircase.at_level(plan, level).moved(0, -nose_height),
      staircase.at_level(plan, level + 1).moved(0, -nose_height),
    ]
  }
}

fn outline(plan: Plan, room: Room) -> List<Point> {
  match room {
    :flat(flat) => {
      (left, right) = if flat.side == :left {
        (house_left, stairs_left)
      } else {
        (stairs_right, house_right)
      }

      edge(left, right, x => plan.on_ceiling(flat.floor, x))
        + edge(left, right, x => plan.on_floor(flat.floor, x)).reversed()
    }
    :extra(above) => extra_room.outline(plan, above)
    :stairwell(floor) => edge(stairs_left, stairs_right, x => plan.on_floor(floor + 1, x))
      + edge(stairs_left, stairs_right, x => plan.on_floor(floor, x)).reversed()
  }
}
