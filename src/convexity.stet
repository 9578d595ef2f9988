// Decides whether a face is too concave or too bent for its usual cut. README.md gives the limits.
import vectors { Vec3, vec3 }
import ./cuts { Fan }
import ./geometry { Facet, Point, size_of }
import ./vertex { Position }

// Modeling tools print few digits, so a corner on a straight side may land just inside it. That
// leaves a sliver that faces backward, which is allowed up to this share of the face's area.
const sliver_share = 0.001

// A triangle that's wider than its face's size over this is a real notch, however small its area.
const sliver_divisor = 500.0

// A face counts as having no area if none of its triangles is wider than its size over the first of
// these, and together they cover at most its size squared over the second.
const no_width_divisor = 10_000.0
const no_area_divisor = 1000.0

// A face has a clear direction if its normals add up to at least this share of their lengths. It's
// a hair under a quarter, so that rounded square roots can't refuse a face that's just on the
// limit.
const clear_share = 0.25 - 1e-12

// A face is refused if it fails both as it's stored and as it's written. Once isn't enough, since
// rounding can dent a convex face that's small and far from the origin.
pub fn refuses(corners: [Position]) -> Bool {
  require corners.size >= 3

  corners.size > 3
    and is_too_concave_or_bent(corners.map(each => each.stored.point()))
    and is_too_concave_or_bent(corners.map(each => each.written))
}

// Whether a fan has a triangle that's turned over. That never happens to a flat, convex face.
// A bent face has no one plane, so it's enough that its triangles agree with the largest of them,
// or with the face's direction. Each of those accepts some faces that the other doesn't.
fn is_too_concave_or_bent(points: [Point]) -> Bool {
  // With no area, nothing can turn over.
  front = largest_normal(points).normalize() else return false
  if not exceeds_sliver_allowance(points, front) or has_no_area(points) { return false }

  direction = clear_direction(Fan.of(points).list()) else return true
  exceeds_sliver_allowance(points, direction)
}

// If two triangles are the largest, the earlier one counts.
fn largest_normal(points: [Point]) -> Vec3<F64> {
  var largest = vec3(0.0, 0.0, 0.0)
  for each in Fan.of(points) {
    normal = each.normal()
    if normal.length_squared() > largest.length_squared() { largest = normal }
  }

  largest
}

pub fn has_no_area(points: [Point]) -> Bool {
  size = size_of(points)
  var doubled_area = 0.0
  for each in Fan.of(points) {
    if each.width() > size / no_width_divisor { return false }
    doubled_area += each.normal().length()
  }

  doubled_area / 2.0 <= size * size / no_area_divisor
}

// The direction of the sum of the triangles' normals, or none if they mostly cancel out.
pub fn clear_direction(triangles: [Facet]) -> Vec3<F64>? {
  var sum = vec3(0.0, 0.0, 0.0), total_length = 0.0
  for each in triangles {
    normal = each.normal()
    sum += normal
    total_length += normal.length()
  }

  if sum.length() >= clear_share * total_length { sum.normalize() } else { none }
}

// Whether the fan's triangles face against a unit vector by more than slivers explain.
fn exceeds_sliver_allowance(points: [Point], front: Vec3<F64>) -> Bool {
  var area = 0.0, backward_area = 0.0, backward_width = 0.0
  for each in Fan.of(points) {
    facing = each.normal().dot(front)
    area += facing.abs()

    // An inexact `front` can tip a triangle that's at right angles to it a hair backward.
    if facing < 0.0 and -facing > 1e-12 * each.normal().length() {
      backward_area -= facing
      backward_width = max(backward_width, each.width())
    }
  }

  if backward_area == 0.0 { return false }

  // A small hole's backward triangles are as thin as slivers, so only its seam gives it away.
  backward_area > sliver_share * area
    or backward_width > size_of(points) / sliver_divisor
    or comes_back(points)
}

// Whether a face comes back to a position that it has left, other than by ending on its first.
fn comes_back(points: [Point]) -> Bool {
  var stops = copy points
  stops.dedup()
  if stops.last() == points[0] { _ = stops.pop() }

  count = stops.size
  stops.sort_with((a, b) => (a.x, a.y, a.z) < (b.x, b.y, b.z))
  stops.dedup()
  stops.size < count
}
