// What the lines of an OBJ model mean, as NOTES.md gives it. The reader is proved against this, so
// it shares none of the reader's helpers: one slip mustn't change both sides.
// One exception is `faces.recut`, since any of several cuts would do. Its own claim says what they
// keep. The other is `Scale.normal`, since several orders of its arithmetic would do.
// This says which faces an accepted model has, and not every reason for refusing one.
import vectors { vec3 }
import ./faces
import ./mesh { MaterialName, Surface }
import ./obj { Options }
import ./scaling { Scale }
import ./vertex { Coordinate, Triangle, Uv, Vertex, Xyz }

pub data Meaningless {}

pub spec data Face { surface: Surface, corners: List<Vertex>, options: Options }

// What a line needs to know of those above it.
pub spec data Context {
  options: Options,
  positions: List<Xyz> = [],
  normals: List<Xyz> = [],
  uvs: List<Uv> = [],
  material: List<u8> = [],
  continued: List<u8> = [],
}

// What one line does.
pub spec data Step { context: Context, face: Face? = none }

pub spec fn after_line(context: Context, line: [u8]) -> Step fails Meaningless {
  opaque

  text = line.trim()
  if text.last() == '\\' {
    start = text[..text.size - 1]
    is_list = context.continued.size > 0 or keyword(start) is "v" | "vn" | "vt" | "f" | "l" | "p"
    if is_list and not start.has('#') {
      return Step { context: Context { ..context, continued: context.continued + start + [' '] } }
    }
  }

  after_statement(Context { ..context, continued: [] }, context.continued + text)
}

pub spec fn after_statement(context: Context, statement: [u8]) -> Step fails Meaningless {
  rest = statement[keyword(statement).size..]
  words = rest.cut('#').0.word_list()
  var next = context
  match keyword(statement) {
    "v" => next.positions += [position(words, context.options.scale)]
    "vn" => next.normals += [normal(words, context.options.scale)]
    "vt" => next.uvs += [uv(words)]
    "usemtl" => next.material = rest.trim()
    "f" => return Step { context, face: face(context, words) }
    else => {}
  }

  Step { context: next }
}

pub spec fn keyword(statement: [u8]) -> [u8] {
  statement[..statement.find_where(byte => byte is ' ' | '\t' | '#') else statement.size]
}

// A face has a corner for each word, in order, and the material that was last named.
pub spec fn face(context: Context, words: [List<u8>]) -> Face fails Meaningless {
  if words.size < 3 or not (every word in words { corner(context, word) succeeds }) {
    fail Meaningless {}
  }

  corners = words.map(word => corner(context, word))
  material = MaterialName.of(in_memory(context.material)) else fail Meaningless {}
  Face {
    surface: Surface { material, layout: corners[0].layout() },
    corners,
    options: context.options,
  }
}

// A corner is v, v/vt, v//vn or v/vt/vn.
pub spec fn corner(context: Context, word: [u8]) -> Vertex fails Meaningless {
  opaque

  (v, others) = word.cut('/')
  (vt, last) = (others else []).cut('/')
  vn = last else []
  Vertex {
    position: context.positions[index(v, context.positions.size)],
    normal: if vn.size == 0 { none } else { context.normals[index(vn, context.normals.size)] },
    uv: if vt.size == 0 { none } else { context.uvs[index(vt, context.uvs.size)] },
  }
}

// The first item is 1, and the latest is -1.
pub spec fn index(digits: [u8], count: Int) -> Int fails Meaningless {
  claim if succeeds { 0 <= result < count }

  reference = parsed_int(digits) else fail Meaningless {}
  if 1 <= reference <= count { return reference - 1 }
  if 1 <= -reference <= count { return count + reference }
  fail Meaningless {}
}

pub spec fn position(words: [List<u8>], scale: Scale) -> Xyz fails Meaningless {
  if is_scaled(scale) { scaled_position(words, scale) } else { xyz(words) }
}

pub spec fn normal(words: [List<u8>], scale: Scale) -> Xyz fails Meaningless {
  if is_scaled(scale) { scaled_normal(words, scale) } else { xyz(words) }
}

spec fn is_scaled(scale: Scale) -> Bool { scale.x != 1.0 or scale.y != 1.0 or scale.z != 1.0 }

// Each coordinate is multiplied by its factor in 64-bit floats, and then rounded.
pub spec fn scaled_position(words: [List<u8>], scale: Scale) -> Xyz fails Meaningless {
  opaque

  rounded(
    wide_number(words, 0) * scale.x,
    wide_number(words, 1) * scale.y,
    wide_number(words, 2) * scale.z,
  )
}

pub spec fn scaled_normal(words: [List<u8>], scale: Scale) -> Xyz fails Meaningless {
  opaque

  turned = scale.normal(vec3(wide_number(words, 0), wide_number(words, 1), wide_number(words, 2)))
  rounded(turned.x, turned.y, turned.z)
}

pub spec fn rounded(x: F64, y: F64, z: F64) -> Xyz fails Meaningless {
  opaque

  Xyz {
    x: Coordinate.from_float(F32(x)) else fail Meaningless {},
    y: Coordinate.from_float(F32(y)) else fail Meaningless {},
    z: Coordinate.from_float(F32(z)) else fail Meaningless {},
  }
}

pub spec fn xyz(words: [List<u8>]) -> Xyz fails Meaningless {
  Xyz { x: number(words, 0), y: number(words, 1), z: number(words, 2) }
}

pub spec fn uv(words: [List<u8>]) -> Uv fails Meaningless {
  Uv {
    u: number(words, 0),
    v: if words.size > 1 { number(words, 1) } else { Coordinate { bits: 0 } },
  }
}

pub spec fn number(words: [List<u8>], at: Int) -> Coordinate fails Meaningless {
  word = words.get(at) else fail Meaningless {}
  Coordinate.parse(in_memory(word)) else fail Meaningless {}
}

pub spec fn wide_number(words: [List<u8>], at: Int) -> F64 fails Meaningless {
  word = words.get(at) else fail Meaningless {}
  in_memory(word).to_float() else fail Meaningless {}
}

// A proof's lists have no limit, but those that are passed to code do.
spec fn in_memory(bytes: [u8]) -> [u8] fails Meaningless {
  if bytes.size > Size.max_items() { fail Meaningless {} } else { bytes }
}

pub spec fn Face.triangles(self) -> [Triangle] {
  opaque

  wound(@cut(), @options.scale)
}

// If one or three factors are negative, each triangle has its last two corners swapped.
pub spec fn wound(triangles: [Triangle], scale: Scale) -> [Triangle] {
  if (scale.x < 0.0) == ((scale.y < 0.0) != (scale.z < 0.0)) { return triangles }
  triangles.map(each => Triangle { ..each, b: each.c, c: each.b })
}

// Unless it's recut, a face is cut from its first corner, and each triangle has its corners in the
// face's order.
spec fn Face.cut(self) -> [Triangle] {
  if @options.may_recut
      and 3 <= @corners.size <= Size.max_items()
      and faces.recut(@corners) is some(pieces) {
    return pieces.map(at => Triangle { a: @corners[at.a], b: @corners[at.b], c: @corners[at.c] })
  }

  range_list(2, max(@corners.size, 2))
    .map(i => Triangle { a: @corners[0], b: @corners[i - 1], c: @corners[i] })
}

// What some lines add up to.
pub spec data Model { context: Context, faces: List<Face> = [] }

pub spec fn model_of(lines: [List<u8>], options: Options) -> Model fails Meaningless {
  last = lines.last() else return Model { context: Context { options } }
  earlier = model_of(lines[..lines.size - 1], options)
  step = after_line(earlier.context, last)
  Model {
    context: step.context,
    faces: if step.face is some(found) { earlier.faces + [found] } else { earlier.faces },
  }
}

// The triangles of all the faces on a surface, in the model's order.
pub spec fn Model.triangles(self, surface: Surface) -> [Triangle] {
  @faces.flat_map(each => if each.surface == surface { each.triangles() } else { [] })
}

// One more line adds the triangles of its face, if it has one, to that face's surface and no other.
pub proof fn one_more_line(lines: [List<u8>], line: [u8], options: Options) {
  claim if model_of(lines, options) returns earlier
      and after_line(earlier.context, line) returns step {
    model_of(lines + [line], options) returns later
      and later.context == step.context
      and every surface: Surface {
        later.triangles(surface)
          == earlier.triangles(surface)
            + if step.face is some(found) and found.surface == surface {
              found.triangles()
            } else {
              []
            }
      }
  }
}
