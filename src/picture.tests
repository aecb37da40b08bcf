// Reads a finished poster as someone looking at it would. Rooms are found from the walls and the
// floors that are drawn, and named by their plates, so nothing here asks the plan or the scene.
import ./evenings
import ./focus { Focus }
import ./house { Evening }
import ./lettering { Style }
import ./logbook
import ./plan { Point }
import ./poster
import ./smell { ExtraKitchen }

// A prop or a piece of lettering, and where it stands.
pub data Mark { name: Text, at: Point }

// Round pools of butter yellow, which only show inside their clip if they have one.
data Paint { circles: List<(Point, F64)>, clips: List<Text> }

pub type Picture {
  pub readonly footprints: Map<Int, Point> = Map(),
  svg: Text,
  props: List<Mark> = [],
  plates: List<Mark> = [],
  walls: List<F64> = [],
  slabs: List<List<Point>> = [],
  ledge_ends: List<Point> = [],
  paint: List<Paint> = [],
  clip_outlines: Map<Text, List<Point>> = Map(),
}

const masonry_width = 11.0
const hatch_width = 100

pub fn Picture.new(evening: Evening, focus: Focus = :every_dish) -> Picture {
  svg = poster.draw(evening, focus)
  var picture = Picture { svg }

  // The groups that are open at this point, outermost first.
  var around = List<Str>()
  for piece in (svg.cut_text("</defs>").1 else panic("no props")).split('<') {
    (tag, words) = piece.cut('>')
    match tag.cut(' ').0 {
      "g" | "clipPath" => around.push(tag)
      "/g" | "/clipPath" => _ = around.pop()
      "use" => picture.add_prop(tag)
      "path" => picture.add_path(tag, around)
      "text" => if around.last() is some(group) and attribute(group, "transform") is some(shift) {
        picture.add_label(Mark { name: words else "", at: last_point(shift) })
      }
      else => {}
    }
  }

  picture.walls.sort()
  picture
}

pub fn of_log(log: Str) -> Picture { Picture(logbook.parse(log)) }

pub fn of_dish(dish: Str, log: Str) -> Picture {
  evening = logbook.parse(log)
  Picture(evening, evenings.focus_on(evening, dish))
}

fn attribute(tag: Str, name: Str) -> Str? {
  rest = try tag.cut_text(" {name}=").1
  if rest.starts_with("'") { rest[1..].cut('\'').0 } else { rest[1..].cut('"').0 }
}

fn measure(tag: Str, name: Str) -> Int { number(attribute(tag, name) else panic("no {name}")) }

const not_numeric = ascii_set_where(c => c is not '0'..='9' | '.' | '-')

fn numbers_in(text: Str) -> List<F64> {
  text.split_in(not_numeric).filter_map(word => word.to_float())
}

fn points_in(text: Str) -> List<Point> {
  numbers_in(text).chunks(2).map(pair => Point { x: pair[0], y: pair[1] })
}

fn last_point(transform: Str) -> Point { points_in(transform).last() else panic("no origin") }

fn Picture.add_prop(edit self, tag: Str) {
  name = (attribute(tag, "href") else panic("no href")).trim_prefix("#")
  at = last_point(attribute(tag, "transform") else panic("no transform"))
  @props.push(Mark { name, at })

  // A stair door fills the hole in its floor.
  if name.ends_with("stair_door") {
    @slabs.push([at.moved(-hatch_width / 2, 5), at.moved(hatch_width / 2, 5)])
  }
}

fn Picture.add_path(edit self, tag: Str, around: [Str]) {
  outline = attribute(tag, "d") else panic("no outline")
  if around.last() is some(parent) and parent.starts_with("clipPath") {
    id = attribute(parent, "id") else panic("a clip has no id")
    if @clip_outlines.put("url(#{id})", points_in(outline)) is not none {
      panic("{id} is used twice")
    }
  } else if attribute(tag, "fill") is some(color) and is_yellow(color) {
    clips = around.filter_map(group => attribute(group, "clip-path")).map(url => copy url)
    @paint.push(Paint { circles: outline.split('M').filter_map(circle_in), clips })
  } else if attribute(tag, "stroke-width")?.to_float() == masonry_width {
    @add_masonry(outline)
  } else if attribute(tag, "class") == "ledge" {
    [_, y, x, ..] = numbers_in(outline) else panic("not a ledge")
    @ledge_ends.push(Point { x, y })
  }
}

fn is_yellow(color: Str) -> Bool {
  rgb = color.trim_prefix("#").parse_digits(16) else return false
  (rgb >> 16) >= 0xf0 and ((rgb >> 8) & 0xff) >= 0xd0 and (rgb & 0xff) < 0xc0
}

// A circle is two arcs, from its leftmost point and back. Returns its center and its radius.
fn circle_in(arcs: Str) -> (Point, F64)? {
  if arcs.is_empty() { return none }
  [x, y, _, _, _, _, _, width, _, _, _, _, _, _, _, _] = numbers_in(arcs) else panic("not a circle")
  (Point { x: x + width / 2.0, y }, width / 2.0)
}

fn Picture.add_masonry(edit self, outline: Str) {
  for line in outline.split('M').map(points_in) {
    start = line.first() else continue
    if line[1].x == start.x { _ = @walls.push_unique(start.x) } else { @slabs.push(line) }
  }
}

fn Picture.add_label(edit self, take label: Mark) {
  if label.name.to_int() is some(step) {
    if @footprints.put(step, label.at) is not none { panic("footprint {step} is drawn twice") }
  } else {
    @plates.push(label)
  }
}

// Returns how high a line is at `x`, if it gets there. The line runs from left to right.
fn height_at(line: [Point], x: F64) -> F64? {
  next = line.partition_point(point => point.x <= x)
  (left, right) = (try line.get(next - 1), try line.get(next))
  left.toward(right, (x - left.x) / (right.x - left.x)).y
}

// A space between walls and floors. The columns are 1 to 3 from the left, and the rows count up.
data Cell { column: Int, row: Int, is_indoors: Bool }

fn Picture.cell_at(self, point: Point) -> Cell? {
  if @walls.any(x => (x - point.x).abs() <= masonry_width / 2.0) { return none }
  heights = @slabs.filter_map(slab => height_at(slab, point.x))
  if heights.any(y => (y - point.y).abs() <= masonry_width / 2.0) { return none }
  (column, row) = (@walls.count(x => x < point.x), heights.count(y => y > point.y))
  Cell { column, row, is_indoors: 0 < column < @walls.size and 0 < row < heights.size }
}

// Returns a name such as "2A", "4½", "landing 3" or "outdoors". A landing includes the stairs above
// it. The result is none inside a wall or a floor, and in a doorway.
pub fn Picture.room_at(self, point: Point) -> Text? {
  cell = try @cell_at(point)
  if not cell.is_indoors { return "outdoors" }
  if cell.column == 2 { return "landing {cell.row}" }

  // The nearest plates are tried first, only for speed.
  plate = @plates
      .sorted_by(each => each.at.distance_to(point))
      .first_where(each => @cell_at(each.at) == cell)
    else panic("a room has no plate")
  plate.name
}

pub fn Picture.count(self, prop: Str) -> Int { @props.count(mark => mark.name == prop) }

// Returns the rooms in which this prop stands, in the order of their names.
pub fn Picture.rooms_with(self, prop: Str) -> List<Text> {
  @props
    .filter(mark => mark.name == prop)
    .map(mark => {
      // A kitchen's door stands in the wall, on the far side of which is the stairwell.
      outward = if mark.at.x == @walls[1] { -20 } else if mark.at.x == @walls[2] { 20 } else { 0 }
      @room_at(mark.at.moved(outward, -40)) else panic("{prop} is inside a wall")
    })
    .sorted()
}

// Returns the rooms that a stride off the end of a ledge would lead into, from the bottom up.
pub fn Picture.rooms_off_ledges(self) -> List<Text> {
  @ledge_ends.map(end => @room_at(end.moved(30, -20)) else panic("a ledge ends near a wall"))
}

// Returns where the neighbor stands on this landing.
pub fn Picture.nose_on(self, landing: Int) -> Point {
  neighbor = @props.first_where(
    mark => mark.name == "neighbor" and @room_at(mark.at.moved(0, -40)) == "landing {landing}"
  ) else panic("nobody is on landing {landing}")
  neighbor.at
}

// A line from a point that's inside a shape, straight up, crosses its outline an odd number of
// times.
fn is_inside(point: Point, outline: [Point]) -> Bool {
  var is_in = false, from = outline[outline.size - 1]
  for to in outline {
    if (from.x <= point.x) != (to.x <= point.x)
        and from.toward(to, (point.x - from.x) / (to.x - from.x)).y < point.y {
      is_in = not is_in
    }

    from = to
  }

  is_in
}

fn Picture.is_unclipped(self, paint: Paint, point: Point) -> Bool {
  // A viewer ignores a clip that it can't find.
  paint.clips.all(url => if @clip_outlines.get(url) is some(outline) {
    is_inside(point, outline)
  } else {
    true
  })
}

// Returns the rooms in which each pool of glaze can be seen, by looking at its middle and its rim.
pub fn Picture.rooms_of_pools(self) -> List<Set<Text>> {
  var by_center = Map<Text, Set<Text>>()
  for paint in @paint {
    for (center, radius) in paint.circles {
      edit rooms = by_center.get_or_insert("{center}", Set())
      for (right, down) in [(0.0, 0.0), (-1.0, 0.0), (1.0, 0.0), (0.0, -1.0), (0.0, 1.0)] {
        point = Point { x: center.x + right * radius, y: center.y + down * radius }
        if @is_unclipped(paint, point) and @room_at(point) is some(room) { _ = rooms.add(room) }
      }
    }
  }

  by_center.values()
}

// A line of lettering. It stands on `y`, and begins at `x` or is centered there.
pub data Line { words: Text, x: Int, y: Int, size: Int, is_centered: Bool }

// An event's card, or the plaque that has the heading or the caption.
pub data Panel { left: Int, top: Int, width: Int, height: Int, lines: List<Line> }

pub fn Panel.words(self) -> Text { @lines.map(line => line.words).join(" ") }

// Returns the panels of a class: "heading", "caption" or "event". Each is a group with no other
// inside it, which begins with its outline.
pub fn Picture.panels(self, class: Str) -> List<Panel> {
  @svg.split_text("<g class=\"{class}\">").list()[1..].map(group => {
    pieces = group.cut_text("</g>").0.split_text("<text").list()
    Panel {
      left: measure(pieces[0], "x"),
      top: measure(pieces[0], "y"),
      width: measure(pieces[0], "width"),
      height: measure(pieces[0], "height"),
      lines: pieces[1..].map(piece => line_in(piece)),
    }
  })
}

fn line_in(piece: Str) -> Line {
  (tag, some(rest)) = piece.cut('>') else panic("a tag isn't closed")
  Line {
    words: rest.cut('<').0,
    x: measure(tag, "x"),
    y: measure(tag, "y"),
    size: measure(tag, "font-size"),
    is_centered: attribute(tag, "text-anchor") == "middle",
  }
}

// Returns the words on each panel of this class.
pub fn Picture.lettering(self, class: Str) -> List<Text> {
  @panels(class).map(panel => panel.words())
}

pub fn Picture.height(self) -> Int { measure(@svg, "height") }

// The space that a line of lettering takes, by its estimated width.
pub data Extent { left: F64, right: F64, top: Int, bottom: Int }

pub fn Line.extent(self) -> Extent {
  width = Style { size: @size }.width_of(@words)
  left = if @is_centered { F64(@x) - width / 2.0 } else { F64(@x) }
  Extent { left, right: left + width, top: @y - @size, bottom: @y }
}

// Expects the lettering to be big enough, inside the panel, and clear of itself.
pub fn Panel.expect_legible(self) {
  extents = @lines.map(line => line.extent())
  for index, extent in extents {
    expect extent.bottom - extent.top >= 16
    expect F64(@left) < extent.left and extent.right < F64(@left + @width)
    expect @top <= extent.top and extent.bottom < @top + @height
    for earlier in extents[..index] {
      expect earlier.right < extent.left or earlier.bottom < extent.top
    }
  }
}

// Reads the kitchens back out of a caption. Their times have to be before midnight.
pub fn Picture.kitchens_in_caption(self, floors: Int) -> List<ExtraKitchen> {
  var names =
    "first second third fourth fifth sixth seventh eighth ninth tenth eleventh twelfth".words()
      .list()
  names.extend(["thirteenth", "14th", "15th", "16th", "17th", "18th"])
  names.truncate(floors)
  names.push("roof")
  caption = @lettering("caption")[0]
  caption.split_text("There is another kitchen, between the ").list()[1..].map(remark => {
    index = names.find(remark.cut(' ').0) else panic("no floor in: {remark}")
    time = remark.trim().strip_prefix(
      "{names[index]} floor and the {names[index + 1]}. Its door must have opened by "
    )
    [hour, minute] = (time else "").cut_text(". On its stove: ").0
        .split(':')
        .filter_map(digits => digits.to_int())
      else panic("can't read: {remark}")
    ExtraKitchen { above: index + 1, opens: 60 * hour + minute }
  })
}

// What a whiff's card says.
pub data Note { landing: Int, kitchen: Text, footprints: List<Int>, findings: Text }

// Returns the note of each whiff that's traced. The card of any other ends with its landing.
pub fn Picture.notes(self) -> List<Note> {
  @lettering("event").filter_map(card => {
    rest = try card.cut_text(" on landing ").1
    if rest.to_int() is not none { return none }
    times_at = rest.find_bytes("left the pan") else panic("a whiff's card has no times")
    words = rest[..times_at].replace(",", "").words().map(word => copy word)
    [landing, "from", kitchen, "footprints", _, ..] = words else panic("a whiff's card has no note")
    Note {
      landing: number(landing),
      kitchen,
      footprints: words[4..].flat_map(run => numbers_of_run(run)),
      findings: rest[times_at..],
    }
  })
}

fn number(digits: Str) -> Int { digits.to_int() else panic("{digits} isn't a number") }

fn numbers_of_run(run: Str) -> List<Int> {
  (first, some(last)) = run.cut_text("–") else panic("{run} isn't a run")
  List.filled_by(number(last) - number(first) + 1, count => number(first) + count)
}

// Returns the number in a room's name.
pub fn floor_of(room: Str) -> Int {
  number(room.trim_prefix("landing ").trim_chars(ascii_set("AB")).trim_suffix("½"))
}

// Returns the rooms from the kitchen to the nose, in the order in which they're met.
pub fn Note.rooms(self) -> List<Text> {
  first = floor_of(@kitchen)
  step = (@landing - first).sign()
  [copy @kitchen]
    + List.filled_by((@landing - first).abs() + 1, count => "landing {first + step * count}")
}
