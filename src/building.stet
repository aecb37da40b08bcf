// The house, cut open: its walls, its roof and what's in its rooms.
import markup
import ./enamel { cream, ink }
import ./house { Flat, Floor, Side }
import ./plan { Plan, Point, edge, flat_x, polyline }
import ./plan { house_left, house_right, stairs_left, stairs_right }
import ./props { Prop }
import ./scene { Scene }
import ./staircase

const flat_width = stairs_left - house_left
pub const doorway_height = 90
const stair_door_x = staircase.foot_x + 46
const roof_height = 130
const coats = [enamel.rose, "#3d5a7a", enamel.mint, enamel.pink]

pub fn draw(plan: Plan, scene: Scene) -> Html {
  var svg = outdoors(plan)
  for floor in 1..=plan.floors {
    svg.add(staircase.draw(plan, floor))
    for side in Side.all { svg.add(kitchen(plan, scene, Flat { floor, side })) }

    svg.add(masonry(plan, floor))
  }

  svg.add(roof(plan))

  // The doors and the neighbors go in front of all the masonry.
  for floor in 1..=plan.floors { svg.add(landing(plan, scene, floor)) }
  svg
}

fn kitchen(plan: Plan, scene: Scene, flat: Flat) -> Html {
  on_stove: Prop = if scene.lit_stoves.has(flat) { :pan } else { :kettle }
  flat_number = 2 * flat.floor + Int(flat.side)
  on_wall = [Prop.window, :shelf, :window, :plates, :washing][flat_number % 5]
  on_table = [Prop.vase, :cat, :teapot][flat_number % 3]

  // Everyone who's known to live here keeps the chair pushed in.
  var svg: Html = ""
  for (prop, x) in [
    (on_wall, 170),
    (:stove, 56),
    (on_stove, 56),
    (:chair, 152),
    (:table, 186),
    (on_table, 186),
  ] {
    svg.add(prop.stand(plan, flat.floor, flat_x(flat.side, x), flat.side == :right))
  }

  svg
}

fn masonry(plan: Plan, floor: Floor) -> Html {
  var lines = ""
  if floor == 1 {
    lines.add(slab(0, enamel.poster_width, x => plan.on_floor(1, x)))
  } else {
    lines.add(slab(house_left, stair_door_x - 50, x => plan.on_floor(floor, x)))
    lines.add(slab(stair_door_x + 50, house_right, x => plan.on_floor(floor, x)))
  }

  if plan.gaps_above.has(floor) {
    lines.add(slab(stairs_right, house_right, x => plan.on_ceiling(floor, x)))
  }

  for x in [house_left, house_right] {
    lines.add(polyline([plan.on_floor(floor, x), plan.on_ceiling(floor, x)]))
  }

  for x in [stairs_left, stairs_right] {
    lines.add(polyline([lintel(plan, floor, x), plan.on_ceiling(floor, x)]))
  }

  "<path d='{lines}' stroke-width='11'/>\n"
}

// A floor's surface is the top of its slab.
fn slab(left: Int, right: Int, surface: fn(Int) -> Point) -> Text {
  polyline(edge(left, right, x => surface(x).moved(0, 5)))
}

// The doorway squashes just as its door does.
fn lintel(plan: Plan, floor: Floor, x: Int) -> Point {
  plan.on_floor(floor, x)
    .toward(plan.on_floor(floor, x).moved(0, -doorway_height), props.squash(plan, floor, x))
}

fn landing(plan: Plan, scene: Scene, floor: Floor) -> Html {
  var svg: Html = ""
  for side in Side.all {
    flat = Flat { floor, side }
    door: Prop = if scene.shows_open(:flat(flat)) { :open_door } else { :shut_door }
    svg.add(door.stand(plan, floor, flat_x(side, flat_width), side == :right))
    svg.add(
      name_plate(flat.name(), plan.on_ceiling(floor, flat_x(side, flat_width - 46)).moved(0, 38))
    )
  }

  if floor > 1 {
    door: Prop = if scene.shows_open(:stairs(floor)) { :open_stair_door } else { :shut_stair_door }
    svg.add(door.draw(plan.on_floor(floor, stair_door_x)))
  }

  if scene.whiff_landings.has(floor) {
    coat = coats[floor % coats.size]
    svg.add("<g fill='{coat}'>{Prop.neighbor.stand(plan, floor, stairs_left + 44)}</g>")
  }

  svg
}

pub fn name_plate(name: Str, center: Point) -> Html {
  """
    <g transform="translate({center})"><rect x="-26" y="-15" width="52" height="30" rx="12" fill="{cream}"/><text y="7" font-size="19" font-weight="bold" text-anchor="middle" fill="{ink}" stroke="none">{name}</text></g>

    """
}

fn outdoors(plan: Plan) -> Html {
  var svg = Prop.moon.draw(plan.at(96, plan.eaves - 130))
  for floor in 2..=plan.floors + 1 {
    y = plan.floor_y(floor)
    svg.add(Prop.star.draw(plan.at(50 + floor * 53 % 100, y - 20)))
    svg.add(Prop.star.draw(plan.at(1250 + floor * 37 % 100, y - 90)))
  }

  svg.add(Prop.tree.draw(plan.on_floor(1, 106)))
  svg.add(Prop.street_lamp.draw(plan.on_floor(1, 1300)))
  svg.add(Prop.chimney.draw(plan.at(380, plan.eaves - 80)))
  svg
}

fn roof(plan: Plan) -> Html {
  eaves = edge(house_left - 40, house_right + 40, x => plan.at(x, plan.eaves))
  ridge = edge(house_left + 64, house_right - 64, x => plan.at(x, plan.eaves - roof_height))

  // Each row of shingles is a little shorter than the one below.
  var shingles = ""
  for row in 1..=4 {
    y = plan.eaves - row * 26 - 6
    for x in house_left - 20 + row * 20..house_right + 20 - row * 20 by 40 {
      shingles.add("M{plan.at(x, y)}Q{plan.at(x + 20, y).moved(0, 30)} {plan.at(x + 40, y)}")
    }
  }

  """
    <path d="{polyline(eaves + ridge.reversed())}z" fill="#dd8494" stroke-width="9"/>
    <path d="{shingles}" stroke="{cream}" stroke-opacity=".75"/>
    <path d="{slab(house_left - 40, house_right + 40, x => plan.at(x, plan.eaves))}" stroke-width="11"/>
    {Prop.attic_window.draw(plan.at(enamel.poster_width / 2, plan.eaves - roof_height / 2))}
    """
}
