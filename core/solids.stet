// A survey's occupied cubes, and which of them are obstacles. The rest are ground.

import ./brick
import ./marks { Marks }
import ./segment { Segment }
import ./volume
import ./wire
import ./xyz { Cell, Region, Xyz }

// Every occupied cube is an obstacle until some ground is marked, so until then there's one set.
// After that the obstacles are also kept `apart`.
pub type Solids { pub readonly occupied: Marks, apart: Marks? }
  claim @occupied.is_valid()
  claim if @apart is some(obstacles) {
    obstacles.is_valid() and obstacles.table().size == @occupied.table().size and every at: Cell {
      if obstacles.holds(at) { @occupied.holds(at) }
    }
  }

pub fn Solids.new(size: Xyz) -> Solids {
  claim result.occupied.table().origin == xyz.zero, result.occupied.table().size == size
  claim every at: Cell { not result.occupied.holds(at) }

  Solids { occupied: Marks.filled(size, volume.empty), apart: none }
}

pub inline fn Solids.obstacles(self) -> read Marks { @apart else @occupied }

pub inline fn Solids.add_ground(edit self, box: Region) {
  proved require @occupied.has_room_for(box)
  claim @occupied.follows(old @occupied)
  claim every at: Cell {
    @occupied.holds(at) == ((old @occupied).holds(at) or box.has(at))
      and @obstacles().holds(at) == (old self).obstacles().holds(at)
  }

  if @apart is none { @apart = @occupied }
  @occupied.add_region(box)
}

pub inline fn Solids.add_obstacle(edit self, shape: Shape) {
  proved require shape.fits_in(@occupied)
  claim @occupied.follows(old @occupied)
  claim every at: Cell {
    @occupied.holds(at) == ((old @occupied).holds(at) or shape.has(at))
      and @obstacles().holds(at) == ((old self).obstacles().holds(at) or shape.has(at))
  }

  shape.add_to(edit @occupied)
  if edit @apart is some(obstacles) { shape.add_to(edit obstacles) }
}

// Some cubes of the grid.
pub type Shape = box(Region) | cube(Xyz) | wire(Segment)

pub spec fn Shape.has(self, at: Cell) -> Bool {
  match self {
    :box(region) => region.has(at)
    :cube(position) => at == position.cell()
    :wire(path) => wire.is_on(path, at)
  }
}

pub spec fn Shape.fits_in(self, cubes: Marks) -> Bool {
  match self {
    :box(region) => cubes.has_room_for(region)
    :cube(position) => cubes.table().has(position.cell().ancestor(2))
    :wire(path) => cubes.has_room_for(path.bounds) and path.is_tight() and path.is_in_range()
  }
}

inline fn Shape.add_to(self, edit cubes: Marks) {
  proved require cubes.is_valid(), @fits_in(cubes)
  claim cubes.follows(old cubes)
  claim every at: Cell { cubes.holds(at) == ((old cubes).holds(at) or @has(at)) }

  match self {
    :box(region) => cubes.add_region(region)
    :cube(position) => {
      proof brick.bit_is_one_cube(position.cell())
      cubes.add_to_brick(position.ancestor(1), brick.bit_of(position))
    }
    :wire(path) => wire.draw(edit cubes, path)
  }
}
