// Finds every site on a map where a building fits without cutting a door off from the town square.

pub module

import ./src/bitboard
import ./src/geometry

pub type Side = geometry.Side
pub type Cell = geometry.Cell
pub type Area = geometry.Area
pub type OffMap = geometry.OffMap
pub type Bitboard = bitboard.Bitboard
