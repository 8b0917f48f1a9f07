// Grows shells, horns and tusks, by enlarging and turning an opening one step at a time.

pub module

import ./parts/numbers
import ./parts/opening

pub type Finite = numbers.Finite
pub type Positive = numbers.Positive

pub type Point = opening.Point
pub type Detail = opening.Detail
pub type Opening = opening.Opening
pub type BadOpening = opening.BadOpening
