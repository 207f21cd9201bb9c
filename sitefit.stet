// Finds every site on a map where a building fits without cutting a door off from the town square,
// and where it would have the way in that it asks for.

pub module

import ./src/bitboard
import ./src/footprint
import ./src/geometry
import ./src/survey
import ./src/town

pub type Offset = footprint.Offset

pub type Side = geometry.Side
pub type Coordinate = geometry.Coordinate
pub type Cell = geometry.Cell
pub type Area = geometry.Area
pub type OffMap = geometry.OffMap
pub type Bitboard = bitboard.Bitboard

pub type Needs = footprint.Needs
pub type Role = footprint.Role
pub type Tile = footprint.Tile
pub type Rotation = footprint.Rotation
pub type Footprint = footprint.Footprint
pub type BadFootprint = footprint.BadFootprint

pub type Layer = town.Layer
pub type Town = town.Town
pub type WrongSize = town.WrongSize
pub type Site = town.Site
pub type Reason = town.Reason
pub type Obstacle = town.Obstacle
pub type Refused = town.Refused

pub type Survey = survey.Survey
