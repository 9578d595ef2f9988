// Reads a Wavefront OBJ model a line at a time, and passes on the triangles of each face.
import vectors { Vec3, vec3 }
import ./bounds { Bounds }
import ./faces { Face }
import ./mesh { MaterialName, Surface }
import ./obj_spec { Context, Step }
import ./rounding { Suspects }
import ./scaling { Scale, unscaled }
import ./vertex { Coordinate, Layout, Position, Triangle, Uv, Vertex, Xyz }

pub table Mistake   | message: LogLine {
  unknown_statement | "this statement isn't supported"
  bad_line_ending   | "lines have to end with LF or CR LF"
  bad_number        | "expected a number that fits a 32-bit float"
  too_large         | "once it's scaled, a number here is too large for a 32-bit float"
  bad_position      | "a position needs x, y and z"
  bad_normal        | "a normal needs exactly three numbers"
  bad_uv            | "a texture coordinate needs one to three numbers"
  bad_material      | "a material's name can't have control characters"
  bad_corner        | "a corner has to be v, v/vt, v//vn or v/vt/vn"
  missing_position  | "a corner names a position that isn't defined above it"
  missing_normal    | "a corner names a normal that isn't defined above it"
  missing_uv        | "a corner names a texture coordinate that isn't defined above it"
  too_few_corners   | "a face needs at least three corners"
  mixed_corners     | "the corners of a face have to have the same attributes"
  bad_line_or_point | "a line or a point can only list vertices, by number"
  not_convex        | "this face isn't convex, and cutting it would turn a triangle over, so try --concave"
  cannot_recut      | "this face crosses itself or is too bent"
  spoiled           | "rounding would spoil a triangle of this face, so move the model nearer the origin"
  unfinished        | "the model ends in the middle of a statement"
}

pub data Error { line: Int, mistake: Mistake }

// How the user wants the model read.
pub data Options { may_recut: Bool = false, scale: Scale = unscaled }

pub type Reader {
  options: Options,
  positions: List<Position> = [],
  normals: List<Xyz> = [],
  uvs: List<Uv> = [],
  surface: Surface = Surface { material: [], layout: Layout { has_normal: false, has_uv: false } },
  line_number: Int = 0,
  suspects: Suspects = Suspects.new(),

  // The start of a statement that goes on in the next line.
  continued: List<u8> = [],

  // How many `l` and `p` statements there were. They draw something, but have no triangles.
  pub readonly skipped: Int = 0,
}

pub spec fn Reader.context(self) -> Context {
  Context {
    options: @options,
    positions: @positions.map(each => each.stored),
    normals: @normals,
    uvs: @uvs,
    material: @surface.material,
    continued: @continued,
  }
}

// Whether the reader is where the step leads, with the triangles and surface of any face in it.
spec fn Reader.has_taken(self, step: Step, triangles: List<Triangle>?) -> Bool {
  @context() == step.context and match step.face {
    some(face) =>
      triangles is some(found) and found == face.triangles() and face.surface == @surface
    none => triangles is none
  }
}

pub fn Reader.new(options: Options) -> Reader {
  claim result.context() == Context { options }

  Reader { options }
}

pub fn Reader.read_line(edit self, line: [u8], on_face: fn(Surface, [Triangle])) {
  @line_number += 1
  found = @read_text(line) catch mistake { fail Error { line: @line_number, mistake } }
  if found is some(triangles) { on_face(@surface, triangles) }
}

// Call this after the last line.
pub fn Reader.finish(self) {
  claim fails == (@context().continued.size > 0)

  if not @continued.is_empty() { fail Error { line: @line_number, mistake: :unfinished } }
}

// Fails if rounding spoiled a triangle. It takes the bounds of all the model's faces.
pub fn Reader.check_rounding(self, model: Bounds) {
  if @suspects.spoiled_line(model) is some(line) { fail Error { line, mistake: :spoiled } }
}

// Returns the triangles of the face that the line completes, if there is one.
fn Reader.read_text(edit self, line: [u8]) -> List<Triangle>? {
  claim if succeeds {
    @has_taken(obj_spec.after_line((old self).context(), line), result)
  }

  text = line.trim()

  // If CR alone ended lines, a comment would silently hide everything after it.
  if text.has('\r') { fail Mistake.bad_line_ending }

  if text.ends_with("\\") and @can_continue(text[..text.size - 1]) {
    @continued.extend(text[..text.size - 1])
    @continued.push(' ')
    none
  } else if @continued.is_empty() {
    @read_statement(text)
  } else {
    @read_statement(concat([replace(edit @continued, []), text]))
  }
}

// A name or a comment may well end with a backslash, so only a list of numbers is continued.
fn Reader.can_continue(self, text: [u8]) -> Bool {
  is_list = keyword_of(text) is "v" | "vn" | "vt" | "f" | "l" | "p" or not @continued.is_empty()
  is_list and not text.has('#')
}

const ends_keyword = ascii_set(" \t#")

fn keyword_of(statement: [u8]) -> [u8] {
  claim result == obj_spec.keyword(statement)

  statement[..statement.find_in_or_end(ends_keyword)]
}

fn Reader.read_statement(edit self, statement: [u8]) -> List<Triangle>? {
  claim if succeeds {
    @has_taken(obj_spec.after_statement((old self).context(), statement), result)
  }

  keyword = keyword_of(statement)
  rest = statement[keyword.size..]
  match keyword {
    "v" => @positions.push(parse_position(numbers_in(rest), @options.scale))
    "vn" => @normals.push(parse_normal(numbers_in(rest), @options.scale))
    "vt" => @uvs.push(parse_uv(numbers_in(rest)))
    "f" => return @read_face(rest.cut('#').0)
    // Here # doesn't start a comment, or "Material #1" and "Material #2" would become one.
    "usemtl" => @surface.material = MaterialName.of(rest.trim()) else fail Mistake.bad_material
    "l" | "p" => {
      // These aren't stored, but a stray backslash mustn't hide another statement in them.
      if not rest.cut('#').0.all(is_in_references) { fail Mistake.bad_line_or_point }
      @skipped += 1
    }
    "" | "o" | "g" | "s" | "mg" | "mtllib" | "maplib" | "usemap" => {}
    else => fail Mistake.unknown_statement
  }

  none
}

fn is_in_references(byte: u8) -> Bool { byte.is_space() or byte is '0'..='9' | '+' | '-' | '/' }

fn Reader.read_face(edit self, arguments: [u8]) -> List<Triangle> {
  claim @context() == (old self).context()
  claim if succeeds {
    wanted = obj_spec.face(@context(), arguments.word_list())
    result == wanted.triangles() and wanted.surface == @surface
  }

  face = @parse_face(arguments)
  prove obj_spec.face(@context(), arguments.word_list()).corners == face.corners
  cut = face.cut(@options.may_recut) else {
    fail if @options.may_recut { Mistake.cannot_recut } else { Mistake.not_convex }
  }

  @surface.layout = face.corners[0].layout()
  @suspects.check(@line_number, face.positions, cut)
  facing_outward(cut.triangles(face.corners), @options.scale)
}

// A mirror turns every triangle inside out, and swapping two of its corners turns it back.
fn facing_outward(take triangles: List<Triangle>, scale: Scale) -> List<Triangle> {
  claim result == obj_spec.wound(old triangles, scale)

  if not scale.is_mirror() { return triangles }
  triangles.map(each => Triangle { a: each.a, b: each.c, c: each.b })
}

fn Reader.parse_face(self, arguments: [u8]) -> Face {
  spec words = arguments.word_list()
  claim if succeeds {
    result.corners.size == words.size and words.size >= 3 and every i, each in result.corners {
      obj_spec.corner(@context(), words[i]) returns wanted and each == wanted
    }
  }

  var face = Face.new()
  for word in arguments.words() {
    invariant face.corners.size <= words.size and _rest.remaining() == words[face.corners.size..]

    (corner, position) = @parse_corner(word)
    face.add(corner, position)
  }

  if face.corners.size < 3 { fail Mistake.too_few_corners }

  layout = face.corners[0].layout()
  if face.corners.any(corner => corner.layout() != layout) { fail Mistake.mixed_corners }

  face
}

fn Reader.parse_corner(self, word: [u8]) -> (Vertex, Position) {
  claim if succeeds { result.0 == obj_spec.corner(@context(), word) }

  (reference, others) = word.cut('/')
  (uv, normal) = (others else []).cut('/')
  position = look_up(@positions, reference) else fail Mistake.missing_position
  var corner = Vertex { position: position.stored }
  if not uv.is_empty() {
    corner.uv = some(look_up(@uvs, uv) else fail Mistake.missing_uv)
  }

  if normal is some(digits) and not digits.is_empty() {
    corner.normal = some(look_up(@normals, digits) else fail Mistake.missing_normal)
  }

  (corner, position)
}

// References count from 1, and negative ones count back from the latest item.
fn look_up<T: Copy>(items: [T], digits: [u8]) -> T? {
  reference = digits.to_int() else fail Mistake.bad_corner
  items.get(if reference < 0 { items.size + reference } else { reference - 1 })
}

// Returns what comes before any comment. Visual C++ used to print an infinity as 1.#INF and a NaN
// as -1.#IND, among others, and those mustn't be read as a number and a comment.
fn numbers_in(rest: [u8]) -> [u8] {
  claim if succeeds { result == rest.cut('#').0 }

  (numbers, comment) = rest.cut('#')
  if numbers.ends_with(".") and comment?.first() is some('A'..='Z') { fail Mistake.bad_number }
  numbers
}

// How many numbers each attribute is written with. A position's weight or color isn't stored, and
// nor is a texture coordinate's depth.
table Attribute | fewest: Int | most: Int       | wrong_count: Mistake {
  position      | 3           | Int.max_value() | :bad_position
  normal        | 3           | 3               | :bad_normal
  uv            | 1           | 3               | :bad_uv
}

fn parse_numbers<T: Copy>(arguments: [u8], attribute: Attribute, parse: fn([u8]) -> T?) -> List<T> {
  claim if succeeds {
    attribute.fewest <= result.size
      and result.size == arguments.word_list().size
      and every i, each in result { identical(parse(arguments.word_list()[i]), some(each)) }
  }

  numbers = arguments.words().map(word => parse(word) else fail Mistake.bad_number)
  if not (attribute.fewest <= numbers.size <= attribute.most) { fail attribute.wrong_count }
  numbers
}

// Rounding a number to 64 bits and then to 32 can land one step from the nearest 32-bit float. With
// a scale of 1 there's nothing to multiply, so it's rounded just once, straight from its text. With
// any other, it's read as a 64-bit float, and needn't fit 32 bits until it's been scaled.
fn rounds_from_text(scale: Scale) -> Bool { scale == unscaled }

fn parse_position(arguments: [u8], scale: Scale) -> Position {
  claim if succeeds {
    result.stored == obj_spec.position(arguments.word_list(), scale)
  }

  if rounds_from_text(scale) {
    stored = xyz_of(parse_numbers(arguments, :position, Coordinate.parse))
    return Position { written: reread_as_written(arguments), stored }
  }

  numbers = parse_numbers(arguments, :position, word => word.to_float())

  // A weight or a color isn't scaled, so it has to fit as it's written.
  if numbers[3..].any(extra => not F32(extra).is_finite()) { fail Mistake.bad_number }

  written = scale.position(vec3_of(numbers))
  Position { written, stored: round_scaled(written) }
}

fn parse_normal(arguments: [u8], scale: Scale) -> Xyz {
  claim if succeeds { result == obj_spec.normal(arguments.word_list(), scale) }

  if rounds_from_text(scale) {
    return xyz_of(parse_numbers(arguments, :normal, Coordinate.parse))
  }

  round_scaled(scale.normal(vec3_of(parse_numbers(arguments, :normal, word => word.to_float()))))
}

fn parse_uv(arguments: [u8]) -> Uv {
  claim if succeeds { result == obj_spec.uv(arguments.word_list()) }

  numbers = parse_numbers(arguments, :uv, Coordinate.parse)
  Uv { u: numbers[0], v: numbers.get(1) else Coordinate { bits: 0 } }
}

fn xyz_of(numbers: [Coordinate]) -> Xyz { Xyz { x: numbers[0], y: numbers[1], z: numbers[2] } }

fn vec3_of(numbers: [F64]) -> Vec3<F64> { vec3(numbers[0], numbers[1], numbers[2]) }

// Reads a position's x, y and z again, as 64-bit floats.
fn reread_as_written(arguments: [u8]) -> Vec3<F64> {
  var words = arguments.words(), numbers = [0.0; 3]
  for edit number in numbers {
    number = words.next()?.to_float() else panic("it was just read")
  }

  vec3_of(numbers)
}

fn round_scaled(scaled: Vec3<F64>) -> Xyz {
  claim if succeeds { result == obj_spec.rounded(scaled.x, scaled.y, scaled.z) }

  Xyz {
    x: Coordinate.from_float(F32(scaled.x)) else fail Mistake.too_large,
    y: Coordinate.from_float(F32(scaled.y)) else fail Mistake.too_large,
    z: Coordinate.from_float(F32(scaled.z)) else fail Mistake.too_large,
  }
}
