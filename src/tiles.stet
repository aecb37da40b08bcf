// The wall of tiles on which the house is painted.
import markup
import random
import ./enamel
import ./plan { Plan, Point, house_left, house_right, polyline, stairs_left, stairs_right, tile }

// No two tiles come out of the kiln alike, so each color has a few tones.
table Color | tones: [Str; 3] {
  sky       | ["#8fd0b8", "#99d6bf", "#86c9b1"]
  pink      | ["#f5bcc5", "#f8c8cf", "#f1b2bd"]
  mint      | ["#d2efe0", "#dbf3e6", "#c7e9d8"]
  cream     | ["#fdf6e4", "#fffbf0", "#f8efd9"]
  rose      | ["#dd8494", "#e391a0", "#d6798a"]
}

fn color_at(plan: Plan, x: Int, y: Int) -> Color {
  is_dark_square = (x + y) / tile % 2 == 0
  if y >= plan.street() {
    return if is_dark_square { :rose } else { :cream }
  }

  if y < plan.eaves or x < house_left or x >= house_right { return :sky }
  if stairs_left <= x < stairs_right { return :cream }

  from_top = (y - plan.eaves) / plan.storey
  if (from_top % 2 == 0) == (x < stairs_left) { :pink } else { :mint }
}

// The colors go under the picture. The grout, the shine and the cracks go over it.
pub data Wall { colors: Html, finish: Html }

pub fn draw(plan: Plan, bottom: Int) -> Wall {
  var rng = random.new(plan.floors), by_tone = Map<Text, Text>()
  var grout = "", shine = "", cracks = ""
  for y in 0..bottom by tile {
    for x in 0..enamel.poster_width by tile {
      corners = [(0.0, 0.0), (1.0, 0.0), (1.0, 1.0), (0.0, 1.0)].map(
        ((across, down)) => on_tile(plan, x, y, across, down)
      )
      tone = color_at(plan, x, y).tones[rng.below(3)]
      by_tone.get_or_insert(tone, "").add("{polyline(corners)}z")
      grout.add(polyline(corners[..3]))
      shine.add(polyline([
        on_tile(plan, x, y, 0.1, 0.34),
        on_tile(plan, x, y, 0.1, 0.1),
        on_tile(plan, x, y, 0.45, 0.1),
      ]))

      // The enamel crazes where the tile has been bent.
      strain = (corners[1].y - corners[0].y).abs() / F64(tile)
      if rng.chance(0.05 + 1.6 * strain) { cracks.add(crack(plan, x, y, edit rng)) }
    }
  }

  var colors: Html = ""
  for tone, outlines in by_tone {
    colors.add("<path d='{outlines}' fill='{tone}' stroke='{tone}'/>\n")
  }

  finish: Html = """
    <g fill="none" stroke-linecap="round" stroke-linejoin="round">
    <path d="{grout}" stroke="{enamel.ink}" stroke-opacity=".2" stroke-width="1.6"/>
    <path d="{shine}" stroke="#fff" stroke-opacity=".3" stroke-width="2"/>
    <path d="{cracks}" stroke="{enamel.ink}" stroke-opacity=".38" stroke-width=".7"/>
    </g>
    """
  Wall { colors, finish }
}

// Returns a point on a tile, by fractions of its size. Its top edge stays below any gap.
fn on_tile(plan: Plan, x: Int, y: Int, across: F64, down: F64) -> Point {
  plan.bend(F64(x) + across * F64(tile), F64(y) + max(down * F64(tile), 0.01))
}

// A hairline wanders down the tile, and forks once.
fn crack(plan: Plan, x: Int, y: Int, edit rng: random.Rng) -> Text {
  var points = List<Point>(), across = rng.float()
  for step in 0..=4 {
    points.push(on_tile(plan, x, y, across, F64(step) / 4.0))
    across = (across + (rng.float() - 0.5) * 0.55).clamp(0.0, 1.0)
  }

  fork = on_tile(plan, x, y, if across < 0.5 { 1.0 } else { 0.0 }, rng.float())
  polyline(points) + polyline([points[2], fork])
}

test "the house is tiled in pink and mint, round a cream stairwell" {
  plan = Plan(2, 0, [])
  row = [0, house_left, stairs_left, stairs_right, house_right]
  expect row.map(x => color_at(plan, x, plan.eaves)) == [:sky, :pink, :cream, :mint, :sky]
  expect row.map(x => color_at(plan, x, plan.floor_y(2))) == [:sky, :mint, :cream, :pink, :sky]
}
