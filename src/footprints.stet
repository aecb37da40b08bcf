// The small numbered footprints that follow the smell from each pan to each nose.
import markup
import ./enamel
import ./extra_room
import ./plan { Plan, Point, flat_x }
import ./props { Prop }
import ./route { Leg }
import ./smell { Level, Trail }
import ./staircase

// A footprint's toes point along its heading, which is in degrees clockwise from the right.
data Footprint { number: Int, center: Point, heading: F64 }

pub type Footprints { by_leg: Map<Leg, List<Footprint>> }

// Numbers the footprints from 1, along each leg in turn.
pub fn Footprints.new(plan: Plan, legs: Set<Leg>) -> Footprints {
  var by_leg = Map<Leg, List<Footprint>>(), number = 0
  for leg in legs {
    steps = steps_along(plan, leg, legs)
    for index, center in steps {
      (from, to) = (steps[max(index - 1, 0)], steps[min(index + 1, steps.size - 1)])
      heading = (to.y - from.y).atan2(to.x - from.x).to_degrees()
      number += 1
      by_leg.get_or_insert(leg, []).push(Footprint { number, center, heading })
    }
  }

  Footprints { by_leg }
}

fn steps_along(plan: Plan, leg: Leg, legs: Set<Leg>) -> List<Point> {
  match leg {
    :out_of(:flat(flat)) => {
      // From a B flat, it's a walk along the landing to the foot of the stairs.
      from_outside = [116, 190, 262, 372, 430, 486]
      from_outside[..if flat.side == :left { 3 } else { 6 }].map(
        x => plan.on_floor(flat.floor, flat_x(flat.side, x)).moved(0, -14)
      )
    }
    // These keep to the air, and leave the chair in plain view.
    :out_of(:extra(kitchen)) => [(1086, -104), (1024, -96), (846, -18)].map(
      ((x, down)) => extra_room.on_floor(plan, kitchen.above, x).moved(0, down)
    )
    :up(level) => steps_up(plan, level, if legs.has(:down(level)) { [0, 2] } else { [0, 1, 2, 3] })
    :down(level) => steps_up(plan, level, if legs.has(:up(level)) { [3, 1] } else { [3, 2, 1, 0] })
  }
}

// A flight has room for four footprints. Smells that go both ways on it take two each.
fn steps_up(plan: Plan, level: Level, places: List<Int>) -> List<Point> {
  (bottom, top) = (staircase.at_level(plan, level), staircase.at_level(plan, level + 1))
  places.map(place => bottom.toward(top, 0.18 + 0.22 * F64(place)).moved(0, -14))
}

// Returns a trail's footprints in the order in which they're walked, as in "1–3, 12–19".
pub fn Footprints.numbers_along(self, trail: Trail) -> Text {
  var runs = List<(Int, Int)>()
  for leg in route.legs_of(trail) {
    prints = @by_leg.get(leg) else panic("every trail's legs were numbered")
    (first, last) = (prints[0].number, prints[prints.size - 1].number)
    if edit runs.last() is some(run) and run.1 + 1 == first {
      run.1 = last
    } else {
      runs.push((first, last))
    }
  }

  runs.map(((first, last)) => "{first}–{last}").join(", ")
}

pub fn Footprints.draw(self) -> Html {
  var svg: Html = ""
  for _, prints in @by_leg {
    for print in prints { svg.add(print.draw()) }
  }

  svg
}

// The foot turns with the trail, but its number stays upright.
fn Footprint.draw(self) -> Html {
  foot = Prop.footprint.draw(Point { x: 0.0, y: 0.0 })
  handedness = if @number % 2 == 0 { 1 } else { -1 }
  size = if @number < 100 { 14 } else if @number < 1000 { 12 } else { 10 }
  """
    <g transform="translate({@center})"><g transform="rotate({@heading.to_fixed(0)}) scale(1 {handedness})">{foot}</g><text y="{size / 3}" font-size="{size}" font-weight="bold" font-family="Helvetica, Arial, sans-serif" text-anchor="middle" fill="{enamel.cream}">{@number}</text></g>

    """
}
