// Where things stand in the drawing. The plant room stays put on the right, and the shed grows to
// the left from it, with a dry wall for any room heater, the cubicles and then a lean-to for the
// sink.
import ../rules/plan { Fittings }

pub const width = 1000
pub const height = 400

pub const floor = 335
pub const ceiling = 160
pub const ridge = 84
pub const ground = 350

pub const plant_left = 735
pub const plant_right = 920

// This is the height of the pipe that feeds the showers.
pub const rail = 178

pub const cubicle_width = 88
pub const dry_wall_width = 38
const bowl_width = 54

pub fn wall_left(shed: Fittings) -> Int {
  dry_wall = if shed.has_room_heater() { dry_wall_width } else { 0 }
  plant_left - dry_wall - shed.cubicles * cubicle_width
}

pub fn porch_left(shed: Fittings) -> Int { wall_left(shed) - 6 - shed.sink.bowls * bowl_width }

pub fn cubicle_middle(shed: Fittings, cubicle: Int) -> Int {
  wall_left(shed) + cubicle * cubicle_width + cubicle_width / 2
}

pub fn bowl_middle(shed: Fittings, bowl: Int) -> Int { wall_left(shed) - 26 - bowl * bowl_width }

pub data Spot { x: Int, y: Int }

// The tents share out whatever field the shed leaves them. Pitches are numbered from 1.
pub fn tent_spot(shed: Fittings, pitch: Int) -> Spot {
  Spot {
    x: 48 + (pitch - 1) * (porch_left(shed) - 110) / 4,
    y: if pitch % 2 == 0 { 204 } else { 244 },
  }
}
