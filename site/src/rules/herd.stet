// The animals, in the order that they join the herd.
import ./body { Body }
import ./hex { Spot, spot_at }
import ./species { Species }

// Until it's moved, each animal starts at its usual place on the lake shore.
pub table Member | label: Str | species: Species | usual_row: Int {
  pip            | "Pip"      | :europasaurus    | 10
  sedge          | "Sedge"    | :diplodocus      | 22
  juniper        | "Juniper"  | :brachiosaurus   | 18
  willow         | "Willow"   | :diplodocus      | 14
  moss           | "Moss"     | :europasaurus    | 34
  atlas          | "Atlas"    | :brachiosaurus   | 6
  bracken        | "Bracken"  | :diplodocus      | 26
  pebble         | "Pebble"   | :europasaurus    | 2
  sequoia        | "Sequoia"  | :brachiosaurus   | 30
}

pub const first_herd = 3
pub const whole_herd = 9

pub type HerdSize = Int where first_herd <= it <= whole_herd

// The herd sets out a wave at a time, lowest first.
pub const last_wave = 3

pub type Wave = Int where 1 <= it <= last_wave

pub fn Member.usual_body(self) -> Body { Body { species: @species, at: spot_at(2, @usual_row) } }
