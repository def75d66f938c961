// Directions on the sky, and which patches fit in one field of view.
import json { Json }

// A patch's position in the observatory's list of patches.
pub type Patch = Size

pub type RightAscension = F64 where 0.0 <= it <= 360.0, "must be 0 to 360 degrees"
pub type Declination = F64 where -90.0 <= it <= 90.0, "must be -90 to 90 degrees"
pub data Position is Json { ra: RightAscension, dec: Declination }

// A unit vector. Unlike a Position, it has no special cases at the poles or where ra wraps around.
pub type Direction { x: F64, y: F64, z: F64 }

pub fn Position.direction(self) -> Direction {
  (ra, dec) = (@ra.to_radians(), @dec.to_radians())
  Direction { x: dec.cos() * ra.cos(), y: dec.cos() * ra.sin(), z: dec.sin() }
}

// The straight-line distance between the two points of the unit sphere.
fn Direction.chord_to(self, other: Direction) -> F64 {
  (x, y, z) = (@x - other.x, @y - other.y, @z - other.z)
  (x * x + y * y + z * z).sqrt()
}

pub fn Direction.degrees_to(self, other: Direction) -> F64 {
  // Rounding can put opposite points slightly more than a diameter apart.
  2.0 * min(@chord_to(other) / 2.0, 1.0).asin().to_degrees()
}

// Keeps rounding from deciding about a patch that just touches the edge of a field.
const edge_tolerance = 1e-9

// The cube that holds this direction, when space is cut into cubes of the given width.
fn Direction.cube(self, width: F64) -> (Int, Int, Int) {
  (steps(@x, width), steps(@y, width), steps(@z, width))
}

fn steps(length: F64, width: F64) -> Int {
  (length / width).floor().to_int() else panic("a cube is at least edge_tolerance wide")
}

// For each center, lists in order the centers that are within this many degrees, itself included.
pub fn neighbors(centers: [Direction], degrees: F64) -> List<List<Patch>> {
  require 0.0 <= degrees <= 180.0

  reach = 2.0 * (degrees.to_radians() / 2.0).sin() + edge_tolerance
  var cubes = Map<(Int, Int, Int), List<Patch>>()
  for patch, center in centers { cubes.get_or_insert(center.cube(reach), []).push(patch) }

  centers.map(center => {
    (x, y, z) = center.cube(reach)
    var found = List<Patch>()
    for around in 0..27 {
      cube = (x + around % 3 - 1, y + around / 3 % 3 - 1, z + around / 9 - 1)
      for patch in cubes.get(cube) else continue {
        if center.chord_to(centers[patch]) <= reach { found.push(patch) }
      }
    }

    found.sort()
    found
  })
}
