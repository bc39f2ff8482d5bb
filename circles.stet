// Turns a pattern of triangles into a packing, with a circle for each corner and a contact for each
// edge.

pub module

import ./src/pattern

pub type Triangle = pattern.Triangle
pub type Pattern = pattern.Pattern
pub type PatternError = pattern.PatternError
