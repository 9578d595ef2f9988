// Vectors of three integers, for the tests' exact models. This shares nothing with geometry.stet.
pub type Vector = [Int; 3]

pub fn minus(u: Vector, v: Vector) -> Vector { [u[0] - v[0], u[1] - v[1], u[2] - v[2]] }

pub fn dot(u: Vector, v: Vector) -> i128 { u[0] * v[0] + u[1] * v[1] + u[2] * v[2] }

pub fn cross(u: Vector, v: Vector) -> Vector {
  [u[1] * v[2] - u[2] * v[1], u[2] * v[0] - u[0] * v[2], u[0] * v[1] - u[1] * v[0]]
}

pub fn normal(a: Vector, b: Vector, c: Vector) -> Vector { cross(minus(b, a), minus(c, a)) }

// The normals of the triangles in a face's usual cut.
pub fn fan_normals(corners: [Vector]) -> List<Vector> {
  List.filled_by(corners.size - 2, i => normal(corners[0], corners[i + 1], corners[i + 2]))
}

pub fn sum_of(vectors: [Vector]) -> Vector {
  [vectors.sum(each => each[0]), vectors.sum(each => each[1]), vectors.sum(each => each[2])]
}

pub fn times(v: Vector, factor: Int) -> Vector { [v[0] * factor, v[1] * factor, v[2] * factor] }
