// Whole runs of Bessel functions of the first kind, their slopes and their zeros, to any number of
// decimal places.

pub module

import ./src/argument
import ./src/fixed

pub type Argument = argument.Argument
pub type InvalidArgument = argument.InvalidArgument
pub type Digits = fixed.Digits
pub type Fixed = fixed.Fixed
