// Fixed maps of 20 by 20 by 20 cubes of side 1000, and a drone over their middle.

import airspace { Airspace, Extent, Margin, Point, Survey }
import ../model { cube }

pub const drone = Point { x: 10_500, y: 10_500, z: 15_000 }

pub fn blank() -> Survey { Survey.new(Extent { x: 20, y: 20, z: 20 }, 1000) }

pub fn add_lawn(edit survey: Survey) {
  survey.mark_ground(cube(0, 0, 0), cube(19, 19, 0))
  survey.mark_surveyed(cube(0, 0, 0), cube(19, 19, 19))
}

pub fn lawn() -> Survey {
  var survey = blank()
  add_lawn(edit survey)
  survey
}

pub fn treetop() -> Airspace {
  var survey = lawn()
  survey.mark_occupied(cube(9, 9, 5), cube(11, 11, 7))
  survey.grow(Margin.all(1))
}

pub fn terrace() -> Airspace {
  var survey = lawn()
  survey.mark_ground(cube(11, 0, 0), cube(19, 19, 2))
  survey.grow(Margin.all(1))
}

pub fn deck() -> Airspace {
  var survey = lawn()
  survey.mark_ground(cube(5, 5, 8), cube(15, 15, 8))
  survey.grow(Margin.all(1))
}

// The only ground is layer 5, and nothing is surveyed under a layer.
pub fn surface_scan(lowest: Int) -> Survey {
  var survey = blank()
  survey.mark_ground(cube(0, 0, 5), cube(19, 19, 5))
  survey.mark_surveyed(cube(0, 0, lowest), cube(19, 19, 19))
  survey
}
