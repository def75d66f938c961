fn toward(ra: Int, dec: Int) -> Direction { Position { ra: F64(ra), dec: F64(dec) }.direction() }

test "angles are measured the short way, across ra 0 and over the poles" {
  expect toward(359, 0).degrees_to(toward(1, 0)).to_fixed(4) == "2.0000"
  expect toward(0, 89).degrees_to(toward(180, 89)).to_fixed(4) == "2.0000"
  expect toward(10, 90).degrees_to(toward(200, 90)).to_fixed(4) == "0.0000"
  expect toward(30, 40).degrees_to(toward(210, -40)).to_fixed(4) == "180.0000"
}

test "a patch on the very edge is a neighbor" {
  centers = [toward(359, 0), toward(1, 0), toward(3, 0)]
  expect "{neighbors(centers, 2.0)}" == "[[0, 1], [0, 1, 2], [1, 2]]"
  expect "{neighbors(centers, 0.0)}" == "[[0], [1], [2]]"
}

test "neighbors match a comparison of every pair" (places: List<(u16, u8)>, reach: u8) {
  centers = places.map(((ra, dec)) => toward(Int(ra) % 361, Int(dec) % 181 - 90))
  degrees = F64(Int(reach) % 90) + 0.01
  for patch, found in neighbors(centers, degrees) {
    for other, center in centers {
      expect found.has(other) == (centers[patch].degrees_to(center) <= degrees)
    }
  }
}
