// OBJ models that several files' tests use, and writers of others.
import ./shapes { Placed }

// The lines of an OBJ model, with the face in one of the three planes of the axes.
pub fn face_text(face: Placed, plane: Int) -> Text {
  positions = face.written.map(((x, y)) => {
    at = [0.0, F64(x) / 8.0, F64(y) / 8.0]
    "v {at[plane]} {at[(plane + 1) % 3]} {at[(plane + 2) % 3]}\n"
  })

  references = List.filled_by(positions.size, i => "{i - positions.size}")
  positions.join("") + "f {references.join(" ")}\n"
}

pub fn triangle_of(a: Str, b: Str, c: Str) -> Text { "v {a}\nv {b}\nv {c}\nf -3 -2 -1\n" }

// One flat face, whose corners are given in meters from (500000, 5000000).
pub fn on_map(corners: [(F64, F64)]) -> Text {
  positions = corners.map(((x, y)) => "v {(5e5 + x).to_fixed(6)} {(5e6 + y).to_fixed(6)} 0\n")
  positions.join("") + "f {List.filled_by(corners.size, i => "{i + 1}").join(" ")}\n"
}

// A square of a height map, with two opposite corners raised.
pub fn saddle(height: Str) -> Text {
  "v 0 0 0\nv 1 0 {height}\nv 1 1 0\nv 0 1 {height}\nf 1 2 3 4\n"
}

// A triangle that rounding turns over.
pub const turned_over =
  "v 500000 5000000.2 0\nv 500001 5000000.3 0\nv 500002 5000000.7 0\nf 1 2 3\n"

// An L-shaped floor, a wall with a window and a bent rock.
pub const building =
  "v 2 0 0\nv 2 1 0\nv 1 1 0\nv 1 2 0\nv 0 2 0\nv 0 0 0\nusemtl floor\nf 1 2 3 4 5 6\n"
    + "v 2 0 3\nv 0 0 3\nv 0.5 0 1\nv 0.5 0 2\nv 1.5 0 2\nv 1.5 0 1\n"
    + "usemtl wall\nf 6 1 7 8 6 9 10 11 12 9\n"
    + "v 5 0 0\nv 6 0 1\nv 6 1 0\nv 5 1 3\nusemtl rock\nf 13 14 15 16\n"
