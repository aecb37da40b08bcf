// Furniture and other small drawings, which props.svg holds.
import markup
import ./plan { Plan, Point }

pub const definitions: Html = embed "props.svg"

pub type Prop =
  | stove
  | pan
  | kettle
  | table
  | chair
  | pulled_chair
  | bowl
  | vase
  | cat
  | teapot
  | window
  | shelf
  | plates
  | washing
  | lamp
  | open_door
  | shut_door
  | open_stair_door
  | shut_stair_door
  | neighbor
  | footprint
  | chimney
  | attic_window
  | moon
  | star
  | tree
  | street_lamp

// The props were drawn facing right, for a room of this height.
const full_height = 200.0

pub data Pose { is_mirrored: Bool = false, slope: F64 = 0.0, squash: F64 = 1.0 }

pub fn Prop.draw(self, origin: Point, pose: Pose = Pose {}) -> Html {
  flip = if pose.is_mirrored { -1.0 } else { 1.0 }
  matrix = "{flip} {(flip * pose.slope).to_fixed(2)} 0 {pose.squash.to_fixed(2)} {origin}"
  "<use href='#{self}' transform='matrix({matrix})'/>\n"
}

// Stands a prop on a floor, where it leans and squashes along with the tiles.
pub fn Prop.stand(self, plan: Plan, floor: Int, x: Int, is_mirrored: Bool = false) -> Html {
  origin = plan.on_floor(floor, x)
  slope = (plan.on_floor(floor, x + 10).y - plan.on_floor(floor, x - 10).y) / 20.0
  @draw(origin, Pose { is_mirrored, slope, squash: squash(plan, floor, x) })
}

// Returns how much of its full height a prop keeps at this place.
pub fn squash(plan: Plan, floor: Int, x: Int) -> F64 {
  min((plan.on_floor(floor, x).y - plan.on_ceiling(floor, x).y) / full_height, 1.0)
}

test "every prop has a drawing" {
  expect definitions.text().contains("<g id=\"{each(Prop.all).name}\">")
}
