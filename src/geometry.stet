// Measures triangles and sets of points, in 64-bit floats.
import vectors { Vec3, vec3 }

pub type Point = Vec3<F64>

// Where a triangle's corners are.
pub data Facet { a: Point, b: Point, c: Point }

// Its length is twice the triangle's area.
pub fn Facet.normal(self) -> Vec3<F64> { (@b - @a).cross(@c - @a) }

// Twice the triangle's area over its longest side, or 0 if it's a single point.
pub fn Facet.width(self) -> F64 {
  longest = max((@b - @a).length(), max((@c - @b).length(), (@a - @c).length()))
  if longest == 0.0 { 0.0 } else { @normal().length() / longest }
}

// The sizes of the six products in `normal`, added up. Its error is a few epsilons of this.
pub fn Facet.normal_scale(self) -> F64 {
  (u, v) = ((@b - @a).abs(), (@c - @a).abs())
  u.x * (v.y + v.z) + u.y * (v.z + v.x) + u.z * (v.x + v.y)
}

// Whether stored positions are exactly in a line. It says no if it can't subtract them exactly.
pub fn Facet.is_surely_a_line(self) -> Bool {
  Facet { a, b, c } = self
  (u, v) = (b - a, c - a)
  is_exact = a + u == b and b - u == a and a + v == c and c - v == a
  is_exact
    and exact_product(u.x, v.y) == exact_product(u.y, v.x)
    and exact_product(u.y, v.z) == exact_product(u.z, v.y)
    and exact_product(u.z, v.x) == exact_product(u.x, v.z)
}

// The rounded product, and what the rounding left out.
fn exact_product(a: F64, b: F64) -> (F64, F64) { (a * b, a.mul_add(b, -(a * b))) }

// The bounds of some points.
pub type Extent { low: Point, high: Point }

pub fn Extent.empty() -> Extent {
  far = vec3(F64.infinity(), F64.infinity(), F64.infinity())
  Extent { low: far, high: -far }
}

pub fn Extent.add(edit self, point: Point) {
  @low = @low.min(point)
  @high = @high.max(point)
}

// The size of a face, or of a model, is the longest side of its bounds.
pub fn Extent.size(self) -> F64 { (@high - @low).max_abs_component() }

pub fn size_of(points: [Point]) -> F64 {
  var extent = Extent.empty()
  for each in points { extent.add(each) }
  extent.size()
}
