// The kitchen that shouldn't be there, in the gap between two floors.
import markup
import ./building
import ./enamel
import ./house { Floor }
import ./plan { Plan, Point, edge, gap_center, gap_half_width, house_right, polyline, stairs_right }
import ./props { Pose, Prop }
import ./smell { ExtraKitchen }
import ./wording

pub const stove_x = house_right - 48
const table_x = 1056
const small_tile = 20

// The room's floor is the ceiling of the flat below, and its ceiling is the floor of the one above.
pub fn on_floor(plan: Plan, above: Floor, x: Int) -> Point { plan.on_ceiling(above, x) }

fn on_ceiling(plan: Plan, above: Floor, x: Int) -> Point { plan.on_floor(above + 1, x) }

// Draws what's behind the glaze: stars in the corners of the gap, and the room's own small tiles.
pub fn backdrop(plan: Plan, above: Floor) -> Html {
  var stars = ""
  for step in 1..34 {
    x = gap_center - gap_half_width + step * gap_half_width / 17
    depth = 0.2 + 0.6 * F64(step * 5 % 8) / 7.0
    stars.add("M{on_ceiling(plan, above, x).toward(on_floor(plan, above, x), depth)}h0")
  }

  var checks = ""
  for x in stairs_right..house_right by small_tile {
    for row in x / small_tile % 2..8 by 2 {
      corners = [(x, row), (x + small_tile, row), (x + small_tile, row + 1), (x, row + 1)].map(
        ((across, down)) => {
          on_ceiling(plan, above, across).toward(on_floor(plan, above, across), F64(down) / 8.0)
        }
      )
      checks.add("{polyline(corners)}z")
    }
  }

  """
    <path d="{stars}" stroke="{enamel.cream}" stroke-width="3.5" stroke-linecap="round"/>
    <path d="{polyline(outline(plan, above))}z" fill="#fffdf5"/>
    <path d="{checks}" fill="{enamel.pink}" fill-opacity=".55"/>

    """
}

pub fn outline(plan: Plan, above: Floor) -> List<Point> {
  edge(stairs_right, house_right, x => on_ceiling(plan, above, x))
    + edge(stairs_right, house_right, x => on_floor(plan, above, x)).reversed()
}

pub fn furnish(plan: Plan, kitchen: ExtraKitchen) -> Html {
  above = kitchen.above
  threshold = on_floor(plan, above, stairs_right)
  lintel = threshold.moved(0, -building.doorway_height)
  walls = polyline([lintel, on_ceiling(plan, above, stairs_right)])
    + polyline([on_floor(plan, above, house_right), on_ceiling(plan, above, house_right)])
  var svg: Html = "<path d='{walls}' stroke-width='11'/>"
  svg.add(Prop.lamp.draw(on_ceiling(plan, above, table_x).moved(0, 10)))
  svg.add(Prop.open_door.draw(threshold, Pose { is_mirrored: true }))
  for prop in [Prop.stove, :pan] {
    svg.add(prop.draw(on_floor(plan, above, stove_x), Pose { is_mirrored: true }))
  }

  // One chair is pushed in, and the other has been pulled out and stands clear of the table.
  svg.add(Prop.chair.draw(on_floor(plan, above, table_x + 30), Pose { is_mirrored: true }))
  for prop in [Prop.table, :bowl] { svg.add(prop.draw(on_floor(plan, above, table_x))) }
  svg.add(Prop.pulled_chair.draw(on_floor(plan, above, table_x - 90)))

  name = wording.kitchen_name(:extra(kitchen))
  svg.add(building.name_plate(name, on_ceiling(plan, above, stairs_right + 70).moved(0, 36)))
  svg
}
