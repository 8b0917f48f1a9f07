// Small numbers for generated tests to draw. They're round, so that ties come up often.

import vectors { vec3 }
import ../shells { Vector }

// One of five settings of a dial.
pub type Notch = Int where 0 <= it <= 4

pub type Tenths = Int where -9 <= it <= 9

pub fn vector_of(tenths: [Tenths; 3]) -> Vector {
  vec3(F64(tenths[0]), F64(tenths[1]), F64(tenths[2])) / 10
}
