// An obstacle map for checking a drone's flight segments.

pub module

import ./core/brick
import ./core/frame { Frame }
import ./core/grid { Grid }

pub type Count = frame.Count

pub type Cube = frame.Cube
pub type CubeSide = frame.CubeSide
pub type Extent = frame.Extent
pub type TooLarge = frame.TooLarge

// Why a cube is blocked. If both apply, it's an obstacle.
pub type Cause = obstacle | unsurveyed

// What's known about a box of space, with no margin.
pub type Survey { frame: Frame, occupied: Grid, unsurveyed: Grid }

// Starts a map in which nothing has been surveyed, so all of it is blocked.
pub fn Survey.new(extent: Extent, cube_side: CubeSide) -> Survey fails TooLarge {
  layout = Frame.new(extent, cube_side)
  Survey {
    frame: layout,
    occupied: Grid.filled(layout.grid_size(), 0),
    unsurveyed: Grid.filled(layout.grid_size(), brick.full),
  }
}

// Records that a box has been surveyed, so that its cubes are clear unless they're marked as
// occupied, before or after this call. Both corners are included, and may come in any order.
// Whatever lies outside the map stays unsurveyed.
pub fn Survey.mark_surveyed(edit self, corner: Cube, opposite: Cube) {
  claim identical(@occupied, old @occupied)

  @unsurveyed.remove_region(@frame.region_of(corner, opposite))
}

// Records an obstacle that fills a box. Both corners are included, and may come in any order. A
// part that lies outside the map is left out, since that's blocked already.
pub fn Survey.mark_occupied(edit self, corner: Cube, opposite: Cube) {
  @occupied.add_region(@frame.region_of(corner, opposite))
}

// Returns why a cube is blocked, or none if it's clear.
pub fn Survey.blocked_by(self, cube: Cube) -> Cause? {
  at = @frame.position_of(cube) else return :unsurveyed
  if @occupied.has(at) { :obstacle } else if @unsurveyed.has(at) { :unsurveyed } else { none }
}
