// A model of README.md's rule for spoiled triangles, in exact integers. They count eighths.
import ./cuts { Piece }
import ./exact { Vector, dot, minus, normal }
import ./flat_judge { Spot }
import ./shapes { Placed }

pub fn is_spoiled(written: [Vector], stored: [Vector], model_size: i128) -> Bool {
  (was, now) = (normal(written[0], written[1], written[2]), normal(stored[0], stored[1], stored[2]))
  facing = dot(was, now)
  is_turned = facing <= 0 or 2 * facing * facing < dot(was, was) * dot(now, now)
  sides = List.filled_by(3, i => minus(written[i], written[(i + 1) % 3]))
  is_turned and sides.all(side => {
    dot(was, was) * 1_000_000_000_000 > model_size * model_size * dot(side, side)
  })
}

// The square of the width of a cut's widest spoiled triangle, or none if it has none.
pub fn widest_spoiled(face: Placed, cut: [Piece], model_size: Int) -> F64? {
  widths = cut.filter_map(at => {
    written = [at.a, at.b, at.c].map(i => upright(face.written[i]))
    stored = [at.a, at.b, at.c].map(i => upright(face.stored[i]))
    if not is_spoiled(written, stored, model_size) { return none }

    sides = List.filled_by(3, i => minus(written[i], written[(i + 1) % 3]))
    longest = try sides.map(side => dot(side, side)).max()
    area = normal(written[0], written[1], written[2])
    F64(dot(area, area)) / F64(longest)
  })

  widths.max_by(width => width)
}

fn upright(spot: Spot) -> Vector { [0, spot.0, spot.1] }

// Where a model lies along an axis. From 2^23 on, 32-bit floats only hold whole numbers.
pub table Place | start: F64   | step: F64 {
  near          | 0.0          | 0.125
  far           | 8_388_608.0  | 0.125
  far_negative  | -8_388_608.0 | -0.125
}

pub fn rounded(point: Vector, places: [Place]) -> Vector {
  [stored_at(places[0], point[0]), stored_at(places[1], point[1]), stored_at(places[2], point[2])]
}

fn stored_at(place: Place, at: Int) -> Int {
  if place is :near { at } else { (at + 3 + at / 8 % 2) / 8 * 8 }  // Ties go to even.
}
