// Reads a Wavefront OBJ model a line at a time, and passes on the triangles of each face.
import ./faces
import ./mesh { MaterialName, Surface }
import ./vertex { Coordinate, Layout, Triangle, Uv, Vertex, Xyz }

pub table Mistake   | message: LogLine {
  unknown_statement | "this statement isn't supported"
  bad_line_ending   | "lines have to end with LF or CR LF"
  bad_number        | "expected a number that fits a 32-bit float"
  bad_position      | "a position needs x, y and z"
  bad_normal        | "a normal needs exactly three numbers"
  bad_uv            | "a texture coordinate needs one to three numbers"
  bad_material      | "a material's name can't have control characters"
  bad_corner        | "a corner has to be v, v/vt, v//vn or v/vt/vn"
  missing_position  | "a corner names a position that isn't defined above it"
  missing_normal    | "a corner names a normal that isn't defined above it"
  missing_uv        | "a corner names a texture coordinate that isn't defined above it"
  too_few_corners   | "a face needs at least three corners"
  mixed_corners     | "the corners of a face have to have the same attributes"
  not_convex        | "this face isn't convex, and cutting it would turn a triangle over"
  unfinished        | "the model ends in the middle of a statement"
}

pub data Error { line: Int, mistake: Mistake }

pub type Reader {
  positions: List<Xyz> = [],
  normals: List<Xyz> = [],
  uvs: List<Uv> = [],
  surface: Surface = Surface { material: [], layout: Layout { has_normal: false, has_uv: false } },
  line_number: Int = 0,

  // The start of a statement that goes on in the next line.
  continued: List<u8> = [],

  // How many `l` and `p` statements there were. They draw something, but have no triangles.
  pub readonly skipped: Int = 0,
}

pub fn Reader.new() -> Reader { Reader {} }

pub fn Reader.read_line(edit self, line: [u8], on_face: fn(Surface, [Triangle])) {
  @line_number += 1
  @read_text(line.trim(), on_face) catch mistake { fail Error { line: @line_number, mistake } }
}

// Call this after the last line.
pub fn Reader.finish(self) {
  if not @continued.is_empty() { fail Error { line: @line_number, mistake: :unfinished } }
}

fn Reader.read_text(edit self, text: [u8], on_face: fn(Surface, [Triangle])) {
  // If CR alone ended lines, a comment would silently hide everything after it.
  if text.has('\r') { fail Mistake.bad_line_ending }

  if text.ends_with("\\") and @can_continue(text) {
    @continued.extend(text[..text.size - 1])
    @continued.push(' ')
  } else if @continued.is_empty() {
    @read_statement(text, on_face)
  } else {
    @read_statement(concat([replace(edit @continued, []), text]), on_face)
  }
}

// A name or a comment may well end with a backslash, so only a list of numbers is continued.
fn Reader.can_continue(self, text: [u8]) -> Bool {
  is_list = keyword_of(text) is "v" | "vn" | "vt" | "f" | "l" | "p" or not @continued.is_empty()
  is_list and not text.has('#')
}

const ends_keyword = ascii_set(" \t#")

fn keyword_of(statement: [u8]) -> [u8] { statement[..statement.find_in_or_end(ends_keyword)] }

fn Reader.read_statement(edit self, statement: [u8], on_face: fn(Surface, [Triangle])) {
  keyword = keyword_of(statement)
  rest = statement[keyword.size..]
  arguments = rest.cut('#').0
  match keyword {
    "v" => @positions.push(parse_position(arguments))
    "vn" => @normals.push(parse_normal(arguments))
    "vt" => @uvs.push(parse_uv(arguments))
    "f" => @read_face(arguments, on_face)
    // Here # doesn't start a comment, or "Material #1" and "Material #2" would become one.
    "usemtl" => @surface.material = MaterialName.of(rest.trim()) else fail Mistake.bad_material
    "l" | "p" => @skipped += 1
    "" | "o" | "g" | "s" | "mg" | "mtllib" | "maplib" | "usemap" => {}
    else => fail Mistake.unknown_statement
  }
}

fn Reader.read_face(edit self, arguments: [u8], on_face: fn(Surface, [Triangle])) {
  corners = arguments.words().map(word => @parse_corner(word))
  if corners.size < 3 { fail Mistake.too_few_corners }

  layout = corners[0].layout()
  if corners.any(corner => corner.layout() != layout) { fail Mistake.mixed_corners }

  triangles = faces.fan(corners)
  if faces.is_folded(triangles) { fail Mistake.not_convex }

  @surface.layout = layout
  on_face(@surface, triangles)
}

fn Reader.parse_corner(self, word: [u8]) -> Vertex {
  (position, others) = word.cut('/')
  (uv, normal) = (others else []).cut('/')
  var corner = Vertex { position: look_up(@positions, position) else fail Mistake.missing_position }
  if not uv.is_empty() {
    corner.uv = some(look_up(@uvs, uv) else fail Mistake.missing_uv)
  }

  if normal is some(digits) and not digits.is_empty() {
    corner.normal = some(look_up(@normals, digits) else fail Mistake.missing_normal)
  }

  corner
}

// References count from 1, and negative ones count back from the latest item.
fn look_up<T: Copy>(items: [T], digits: [u8]) -> T? {
  reference = digits.to_int() else fail Mistake.bad_corner
  items.get(if reference < 0 { items.size + reference } else { reference - 1 })
}

// A weight or a color may follow, and isn't stored.
fn parse_position(arguments: [u8]) -> Xyz {
  [x, y, z, ..] = parse_numbers(arguments) else fail Mistake.bad_position
  Xyz { x, y, z }
}

fn parse_normal(arguments: [u8]) -> Xyz {
  [x, y, z] = parse_numbers(arguments) else fail Mistake.bad_normal
  Xyz { x, y, z }
}

// A third number is a depth, and isn't stored.
fn parse_uv(arguments: [u8]) -> Uv {
  match parse_numbers(arguments) {
    [u] => Uv { u, v: Coordinate { bits: 0 } }
    [u, v] | [u, v, _] => Uv { u, v }
    else => fail Mistake.bad_uv
  }
}

fn parse_numbers(arguments: [u8]) -> List<Coordinate> {
  arguments.words().map(word => parse_number(word) else fail Mistake.bad_number)
}

fn parse_number(word: [u8]) -> Coordinate? { Coordinate.from_float(try word.to_f32()) }
