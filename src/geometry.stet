// Measures a triangle, given its corners.
import vectors { Vec3 }

// Its length is twice the triangle's area.
pub fn normal(a: Vec3<F64>, b: Vec3<F64>, c: Vec3<F64>) -> Vec3<F64> { (b - a).cross(c - a) }

// Twice the triangle's area over its longest side, or 0 if it's a single point.
pub fn width(a: Vec3<F64>, b: Vec3<F64>, c: Vec3<F64>) -> F64 {
  longest = max((b - a).length(), max((c - b).length(), (a - c).length()))
  if longest == 0.0 { 0.0 } else { normal(a, b, c).length() / longest }
}
