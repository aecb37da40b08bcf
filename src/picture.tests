// Reads a finished poster as someone looking at it would. Rooms are found from the walls and the
// floors that are drawn, and named by their plates, so nothing here asks the plan or the scene.
import ./house { Evening }
import ./logbook
import ./plan { Point }
import ./poster

// A prop or a piece of lettering, and where it stands.
pub data Mark { name: Text, at: Point }

pub type Picture {
  pub readonly svg: Text,
  props: List<Mark> = [],
  plates: List<Mark> = [],
  walls: List<F64> = [],
  slabs: List<List<Point>> = [],
}

const masonry_width = 11.0
const hatch_width = 100

pub fn Picture.new(evening: Evening) -> Picture {
  svg = poster.draw(evening)
  var picture = Picture { svg }

  // The groups that are open at this point, outermost first.
  var around = List<Str>()
  for piece in (svg.cut_text("</defs>").1 else panic("no props")).split('<') {
    (tag, words) = piece.cut('>')
    match tag.cut(' ').0 {
      "g" => around.push(tag)
      "/g" => _ = around.pop()
      "use" => picture.add_prop(tag)
      "path" => picture.add_path(tag)
      "text" => if around.last() is some(group) and attribute(group, "transform") is some(shift) {
        picture.add_label(Mark { name: words else "", at: last_point(shift) })
      }
      else => {}
    }
  }

  picture.walls.sort()
  picture
}

pub fn of_log(log: Str) -> Picture { Picture(logbook.parse(log)) }

fn attribute(tag: Str, name: Str) -> Str? {
  rest = try tag.cut_text(" {name}=").1
  if rest.starts_with("'") { rest[1..].cut('\'').0 } else { rest[1..].cut('"').0 }
}

const not_numeric = ascii_set_where(c => c is not '0'..='9' | '.' | '-')

fn numbers_in(text: Str) -> List<F64> {
  text.split_in(not_numeric).filter_map(word => word.to_float())
}

fn points_in(text: Str) -> List<Point> {
  numbers_in(text).chunks(2).map(pair => Point { x: pair[0], y: pair[1] })
}

fn last_point(transform: Str) -> Point { points_in(transform).last() else panic("no origin") }

fn Picture.add_prop(edit self, tag: Str) {
  name = (attribute(tag, "href") else panic("no href")).trim_prefix("#")
  at = last_point(attribute(tag, "transform") else panic("no transform"))
  @props.push(Mark { name, at })

  // A stair door fills the hole in its floor.
  if name.ends_with("stair_door") {
    @slabs.push([at.moved(-hatch_width / 2, 5), at.moved(hatch_width / 2, 5)])
  }
}

fn Picture.add_path(edit self, tag: Str) {
  outline = attribute(tag, "d") else panic("no outline")
  if attribute(tag, "stroke-width")?.to_float() != masonry_width { return }
  for line in outline.split('M').map(points_in) {
    start = line.first() else continue
    if line[1].x == start.x { _ = @walls.push_unique(start.x) } else { @slabs.push(line) }
  }
}

fn Picture.add_label(edit self, take label: Mark) {
  if label.name.to_int() is none { @plates.push(label) }
}

// Returns how high a line is at `x`, if it gets there. The line runs from left to right.
fn height_at(line: [Point], x: F64) -> F64? {
  next = line.partition_point(point => point.x <= x)
  (left, right) = (try line.get(next - 1), try line.get(next))
  left.toward(right, (x - left.x) / (right.x - left.x)).y
}

// A space between walls and floors. The columns are 1 to 3 from the left, and the rows count up.
data Cell { column: Int, row: Int, is_indoors: Bool }

fn Picture.cell_at(self, point: Point) -> Cell? {
  if @walls.any(x => (x - point.x).abs() <= masonry_width / 2.0) { return none }
  heights = @slabs.filter_map(slab => height_at(slab, point.x))
  if heights.any(y => (y - point.y).abs() <= masonry_width / 2.0) { return none }
  (column, row) = (@walls.count(x => x < point.x), heights.count(y => y > point.y))
  Cell { column, row, is_indoors: 0 < column < @walls.size and 0 < row < heights.size }
}

// Returns a name such as "2A", "4½", "landing 3" or "outdoors". A landing includes the stairs above
// it. The result is none inside a wall or a floor, and in a doorway.
pub fn Picture.room_at(self, point: Point) -> Text? {
  cell = try @cell_at(point)
  if not cell.is_indoors { return "outdoors" }
  if cell.column == 2 { return "landing {cell.row}" }

  // The nearest plates are tried first, only for speed.
  plate = @plates
      .sorted_by(each => each.at.distance_to(point))
      .first_where(each => @cell_at(each.at) == cell)
    else panic("a room has no plate")
  plate.name
}

// Returns the rooms in which this prop stands, in the order of their names.
pub fn Picture.rooms_with(self, prop: Str) -> List<Text> {
  @props
    .filter(mark => mark.name == prop)
    .map(mark => {
      // A kitchen's door stands in the wall, on the far side of which is the stairwell.
      outward = if mark.at.x == @walls[1] { -20 } else if mark.at.x == @walls[2] { 20 } else { 0 }
      @room_at(mark.at.moved(outward, -40)) else panic("{prop} is inside a wall")
    })
    .sorted()
}

// Returns the words in each group of this class. Such a group has none inside it.
pub fn Picture.lettering(self, class: Str) -> List<Text> {
  @svg.split_text("<g class=\"{class}\">").list()[1..].map(group => {
    lines = group.cut_text("</g>").0.split_text("<text ").list()[1..]
    lines.map(line => copy (line.cut('>').1 else "").cut('<').0).join(" ")
  })
}

// What a whiff's tile says.
pub data Note { landing: Int, kitchen: Text }

pub fn Picture.notes(self) -> List<Note> {
  @lettering("event").filter_map(tile => {
    [landing, "from", kitchen, "footprints", _, ..] =
      (try tile.cut_text(" on landing ").1).words().list() else panic("a whiff's tile has no note")
    Note { landing: landing.to_int() else panic("no landing"), kitchen: kitchen.trim_suffix(",") }
  })
}

// Returns the floors whose landings lie between the kitchen and the nose, in the order they're met.
pub fn Note.floors(self) -> List<Int> {
  first =
    @kitchen.trim_suffix("A").trim_suffix("B").trim_suffix("½").to_int() else panic("no floor")
  step = (@landing - first).sign()
  List.filled_by((@landing - first).abs() + 1, count => first + step * count)
}
