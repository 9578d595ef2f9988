// Writes OBJ models for the tests.
import ./shapes { Placed }

// The lines of an OBJ model, with the face in one of the three planes of the axes.
pub fn face_text(face: Placed, plane: Int) -> Text {
  positions = face.written.map(((x, y)) => {
    at = [0.0, F64(x) / 8.0, F64(y) / 8.0]
    "v {at[plane]} {at[(plane + 1) % 3]} {at[(plane + 2) % 3]}\n"
  })

  references = List.filled_by(positions.size, i => "{i - positions.size}")
  positions.join("") + "f {references.join(" ")}\n"
}
