// What a renderer needs to know about one corner of a face.
import vectors { vec3 }
import ./geometry { Facet, Point }

// A finite 32-bit float. It's kept as bits, so that vertices can be compared exactly and hashed.
// There's only one zero, so two coordinates have the same bits exactly when they're the same
// number.
pub data Coordinate { bits: u32 } where is_coordinate(bits)

const negative_zero: u32 = 0x8000_0000
const infinity: u32 = 0x7f80_0000

// Apart from its sign, a finite float's bits are below those of infinity.
pub fn is_coordinate(bits: u32) -> Bool {
  bits % negative_zero < infinity and bits != negative_zero
}

// Returns none for an infinity or a NaN.
pub fn Coordinate.from_float(value: F32) -> Coordinate? {
  bits = if value == 0.0 { 0 } else { value.bits() }
  if is_coordinate(bits) { Coordinate { bits } } else { none }
}

// Returns none unless the text is a number that fits a 32-bit float. It's inline since the reader
// calls it for every number.
pub inline fn Coordinate.parse(text: [u8]) -> Coordinate? {
  Coordinate.from_float(try text.to_f32())
}

pub fn Coordinate.value(self) -> F32 { F32.from_bits(@bits) }

// An integer that's in the same order as the numbers, which lets proofs compare coordinates.
pub fn Coordinate.rank(self) -> Int {
  if @bits < negative_zero { @bits } else { Int(negative_zero) - Int(@bits) }
}

pub data Xyz { x: Coordinate, y: Coordinate, z: Coordinate }
pub data Uv { u: Coordinate, v: Coordinate }
pub data Vertex { position: Xyz, normal: Xyz? = none, uv: Uv? = none }

pub fn Xyz.point(self) -> Point { vec3(@x.value(), @y.value(), @z.value()).to_f64() }

// A position as the model gives it, and as the packed file does.
pub data Position { written: Point, stored: Xyz }

// Which attributes a vertex has, besides its position.
pub data Layout { has_normal: Bool, has_uv: Bool }

Layout is Ordered

pub fn Vertex.layout(self) -> Layout {
  Layout { has_normal: @normal is not none, has_uv: @uv is not none }
}

// The order of the corners gives the direction that the triangle faces.
pub data Triangle { a: Vertex, b: Vertex, c: Vertex }

pub fn Triangle.facet(self) -> Facet {
  Facet { a: @a.position.point(), b: @b.position.point(), c: @c.position.point() }
}

pub fn Triangle.has_layout(self, layout: Layout) -> Bool {
  @a.layout() == layout and @b.layout() == layout and @c.layout() == layout
}

test "coordinates compare as their numbers do" (a: F32, b: F32) {
  if Coordinate.from_float(a) is some(first) and Coordinate.from_float(b) is some(second) {
    expect (first == second) == (a == b)
    expect (first.rank() < second.rank()) == (a < b)
    expect first.value() == a
  } else {
    expect not (a.is_finite() and b.is_finite())
  }
}

test "there's one zero, and no infinity or NaN" {
  expect Coordinate.from_float(-0.0) == Coordinate { bits: 0 }
  expect Coordinate.from_float(F32.min_value()) is not none
  expect Coordinate.from_float(each(F32.infinity(), -F32.infinity(), F32.nan())) is none
}

test "a coordinate's bits are those of any finite float but negative zero" {
  sign = each(u32(0), 0x8000_0000)
  fraction = each(u32(0), 1, 0x40_0000, 0x7f_ffff)
  for exponent in 0..256 {
    bits = sign | (u32(exponent) << 23) | fraction
    expect is_coordinate(bits) == (F32.from_bits(bits).is_finite() and bits != 0x8000_0000)
  }
}

test "a number is rounded once, to the nearest 32-bit float" {
  expect Coordinate.parse("0.1")?.bits == 0x3dcc_cccd
  expect Coordinate.parse("16777217")?.bits == 0x4b80_0000  // A tie goes to the even neighbor.

  // This is just above that tie, by less than a 64-bit float can hold.
  expect Coordinate.parse("16777217.000000000001")?.bits == 0x4b80_0001

  expect Coordinate.parse("-1e-45")?.bits == 0x8000_0001
  expect Coordinate.parse(each("-0", "1e-50", "-1e-50"))?.bits == 0
  expect Coordinate.parse("3.4028235e38")?.bits == 0x7f7f_ffff
  expect Coordinate.parse(each("3.4028236e38", "-3.4028236e38", "inf", "nan", "", "1x")) is none
}
