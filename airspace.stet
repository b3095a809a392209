// An obstacle map for checking a drone's flight segments.

pub module

import ./core/brick
import ./core/frame { Frame }
import ./core/grid { Grid }
import ./core/growth
import ./core/segment { Segment }
import ./core/wire
import ./core/xyz { Xyz }

pub type Coordinate = frame.Coordinate
pub type Count = frame.Count
pub type Cube = frame.Cube
pub type CubeSide = frame.CubeSide
pub type Extent = frame.Extent
pub type Point = frame.Point
pub type TooLarge = frame.TooLarge

// Why a cube is blocked. If both apply, it's an obstacle.
pub type Cause = obstacle | unsurveyed

// How far to keep away along each axis, in cubes.
pub data Margin { x: Size, y: Size, z: Size }

pub fn Margin.all(cubes: Size) -> Margin { Margin { x: cubes, y: cubes, z: cubes } }

// What's known about a box of space, with no margin.
pub type Survey { frame: Frame, occupied: Grid, unsurveyed: Grid }

// Starts a map in which nothing has been surveyed, so all of it is blocked.
pub fn Survey.new(extent: Extent, cube_side: CubeSide) -> Survey fails TooLarge {
  layout = Frame.new(extent, cube_side)
  Survey {
    frame: layout,
    occupied: Grid.filled(layout.grid_size(), 0),
    unsurveyed: Grid.filled(layout.grid_size(), brick.full),
  }
}

// Records that a box has been surveyed, so that its cubes are clear unless they're marked as
// occupied, before or after this call. Both corners are included, and may come in any order.
// Whatever lies outside the map stays unsurveyed.
pub fn Survey.mark_surveyed(edit self, corner: Cube, opposite: Cube) {
  claim identical(@occupied, old @occupied)

  @unsurveyed.remove_region(@frame.region_of(corner, opposite))
}

// Records an obstacle that fills a box. Both corners are included, and may come in any order. A
// part that lies outside the map is left out, since that's blocked already.
pub fn Survey.mark_occupied(edit self, corner: Cube, opposite: Cube) {
  @occupied.add_region(@frame.region_of(corner, opposite))
}

// Records a straight wire, which occupies every cube that it touches, even at a corner.
pub fn Survey.mark_wire(edit self, from: Point, to: Point) {
  wire.draw(edit @occupied, Segment(@frame, from, to))
}

// Returns why a cube is blocked, or none if it's clear.
pub fn Survey.blocked_by(self, cube: Cube) -> Cause? {
  at = @frame.position_of(cube) else return :unsurveyed
  if @occupied.has(at) { :obstacle } else if @unsurveyed.has(at) { :unsurveyed } else { none }
}

// A survey with its margin added, which is what flights are checked against. It never changes.
// `blocked` has every cube of `obstacles`, which is only kept to tell the two causes apart.
pub type Airspace { frame: Frame, obstacles: Grid, blocked: Grid }

// Blocks every cube that's within the margin of an occupied or unsurveyed one on all three axes.
// Space outside the map is unsurveyed, so its edges, floor and ceiling get the margin too.
pub fn Survey.grow(self, margin: Margin) -> Airspace {
  reach = Xyz { x: margin.x, y: margin.y, z: margin.z }
  obstacles = growth.grown(@occupied, reach)
  var blocked = growth.grown(@unsurveyed, reach)
  blocked.add_all(obstacles)
  Airspace { frame: @frame, obstacles, blocked }
}

// Returns why a cube is blocked, or none if it's clear. A cube in a margin has the cause of what
// the margin is around.
pub fn Airspace.blocked_by(self, cube: Cube) -> Cause? {
  at = @frame.position_of(cube) else return :unsurveyed
  if not @blocked.has(at) { none } else if @obstacles.has(at) { :obstacle } else { :unsurveyed }
}
