import random
import ./convexity_model { refuses_flat }
import ./obj_text { face_text }
import ./samples { numbered, triangle, uv, xyz }
import ./shapes { Placed, anywhere, restarted, with_divided_sides }

// Returns each triangle with its material.
fn read_all(model: Str, options: Options = Options {}) -> List<(Text, Triangle)> {
  var reader = Reader.new(options), found = List<(Text, Triangle)>()
  for line in model.bytes.split('\n') {
    reader.read_line(line, (surface, triangles) => {
      for each in triangles { found.push((surface.material.utf8_lossy(), each)) }
    })
  }

  reader.finish()
  found
}

// The nth position is `numbered(n)`.
const four_positions = "v 1 0 0\nv 2 0 0\nv 3 0 0\nv 4 0 0\n"

fn triangles_in(rest: Str) -> List<Triangle> {
  read_all(four_positions + rest).map(found => found.1)
}

test "each form of corner" {
  attributes = "vt 0.5\nvt .25 1e0 7\nvn 0 -0.0 +1\n"
  up = xyz(0.0, 0.0, 1.0)
  expect triangles_in(attributes + "f 1/1 2/1 3/1")[0].a
    == Vertex { ..numbered(1), uv: uv(0.5, 0.0) }
  expect triangles_in(attributes + "f 1//1 2//1 3//1")[0].b == Vertex { ..numbered(2), normal: up }
  expect triangles_in(attributes + "f 1/1/1 2/1/1 3/2/1")[0].c
    == Vertex { ..numbered(3), normal: up, uv: uv(0.25, 1.0) }
  expect triangles_in("f 1 2/ 3//") == [triangle(1, 2, 3)]
}

test "negative references count back from the face's own line" {
  expect triangles_in("f -4 -2 -1\nv 5 0 0 1\nv 6 0 0 .5 .5 .5\nf -4 -2 -1")
    == [triangle(1, 3, 4), triangle(3, 5, 6)]
}

test "comments, spacing and statements that don't affect triangles" {
  expect triangles_in("mtllib a.mtl\no a\ng a b\ns off\n\n# f 4 3 2\nl 1 2\n \tf\t1  2 3 4# quad\r")
    == [triangle(1, 2, 3), triangle(1, 3, 4)]
  expect triangles_in("l\t1 2# edge\np 1 # f 1 2 3") == []
}

test "a backslash continues a list of numbers, but not a comment or a name" {
  expect triangles_in("f\\\n1 2 3") == [triangle(1, 2, 3)]
  expect triangles_in("f 1 \\\n2\\\n  3 # done") == [triangle(1, 2, 3)]
  expect triangles_in(each("# from C:\\", "g a\\", "usemtl a\\", "v 9 9 9 # \\") + "\nf 1 2 3")
    == [triangle(1, 2, 3)]
}

// One of each statement that a backslash continues.
const lists: List<Text> = [
  "v 5 0 0",
  "vt 0 1",
  "vn 0 0 1",
  "f -1/-1/-1 1/1/1 2/1/1",
  "l 1/1 -1/-1",
  "l 1//1 +2//1",
  "p 1",
]

// Its last face shows the material, and the latest of each attribute.
fn model_with(statements: Str) -> Text {
  four_positions + "vt 1 1\nvn 1 1 1\n{statements}\nf -1/-1/-1 -1/-1/-1 -1/-1/-1"
}

test "a list means the same wherever it's continued" {
  statement = each(lists)
  line_break = each("\\\n", " \\\n\t", "\\ \r\n", "\\\n\\\n")
  wanted = read_all(model_with(statement))
  for at, byte in statement.bytes {
    if byte != ' ' { continue }
    expect read_all(model_with("{statement[..at]}{line_break}{statement[at + 1..]}")) == wanted
  }

  expect read_all(model_with(statement.replace(" ", line_break))) == wanted
}

test "a stray backslash is refused, or changes nothing" {
  first = each(lists)
  second = each(lists + ["usemtl 1", "usemtl", "g 1", "# note", ""])
  wanted = read_all(model_with("{first}\n{second}"))
  found = read_all(model_with("{first} \\\n{second}")) catch e {
    expect e.line == 8
    return
  }

  expect found == wanted
}

test "a material lasts until the next, and its name is the rest of the line" {
  model =
    four_positions + "f 1 2 3\nusemtl  Old  Oak #2 \nf 1 2 3\ng other\nf 1 2 3\nusemtl\nf 1 2 3"
  expect read_all(model).map(found => found.0) == ["", "Old  Oak #2", "Old  Oak #2", ""]
}

fn mistake_in(line: Str) -> Mistake? {
  _ = triangles_in("vn 0 0 1\n{line}") catch e {
    expect e.line == 6
    return e.mistake
  }

  none
}

test "each mistake is reported with its line" {
  expect mistake_in(each("surf 0 1", "solid cube", "V 1 2 3")) == :unknown_statement
  expect mistake_in("# old\rf 1 2 3") == :bad_line_ending
  expect mistake_in(each("v 1 2 nan", "v 1 2 1e39", "vn 1,5 2 3", "v 1 2 3 x")) == :bad_number
  expect mistake_in("v 1 2") == :bad_position
  expect mistake_in(each("vn 1 2", "vn 1 2 3 4")) == :bad_normal
  expect mistake_in(each("vt", "vt 1 2 3 4")) == :bad_uv
  expect mistake_in("usemtl a\u{1b}[2J") == :bad_material
  expect mistake_in(each("f 1 2 x", "f 1 2 3.0", "f 1 2 //1", "f 1 2 3//1/1")) == :bad_corner
  expect mistake_in("f 1 2 " + each("0", "5", "-5", "-9223372036854775808")) == :missing_position
  expect mistake_in("f 1//2 2//1 3//1") == :missing_normal
  expect mistake_in("f 1/1 2/1 3/1") == :missing_uv
  expect mistake_in(each("f", "f 1 2")) == :too_few_corners
  expect mistake_in("f 1//1 2//1 3") == :mixed_corners
  expect mistake_in(each("l 1 2 f 1 2 3", "p x", "p 1.5")) == :bad_line_or_point
  expect mistake_in("f 1 2 3 \\") == :unfinished
}

// How exporters print what isn't a finite number. Visual C++ even rounds the letters, as if they
// were digits.
const non_numbers: List<Text> = [
  "inf", "nan", "INF", "NaN", "Infinity", "∞", "nan(ind)", "nan(0x8000)", "NaNQ", "********",
  "1.#INF", "1.#IND", "1.#QNAN", "1.#SNAN", "1.#INF00", "1.#QNAN0e+000", "1.#IO", "1.#J", "1.#R",
  "1.$",
]

// Each list of numbers that a statement can have, including those that aren't stored.
const number_lists: List<(Text, Size)> = [
  ("v", 3),
  ("v", 4),
  ("v", 6),
  ("vn", 3),
  ("vt", 1),
  ("vt", 2),
  ("vt", 3),
]

test "a list of numbers is accepted just if all are finite, whatever comment follows" (
  values: [i16; 6],
  place: u8,
) {
  (keyword, count) = each(number_lists)
  point = each("", ".", ".5", ".25e+003")
  comment = each("", "#", "#a", "# A", " #INF", " # was 1.#INF")
  numbers = values[..count].map(value => "{value}{point}")
  expect mistake_in("{keyword} {numbers.join(" ")}{comment}") is none

  for spelling in non_numbers {
    var words = copy numbers
    words[place % count] = if values[0] < 0 { "-{spelling}" } else { spelling }
    expect mistake_in("{keyword} {words.join(" ")}{comment}") == :bad_number
  }
}

test "a face that can't be cut without turning a triangle over is refused" {
  dart = "v 0 0 0\nv 2 1 0\nv 4 0 0\nv 2 3 0\n"
  expect read_all(dart + "f 1 2 3 4") fails Error { line: 5, mistake: :not_convex }
  expect read_all(dart + "f 2 3 4 1").size == 2
}

// With --concave, such a face may be recut instead, but it never gets its usual cut.
fn expect_refused_just_if_too_concave(face: Placed, plane: Int) {
  model = face_text(face, plane)
  line = face.written.size + 1
  if not refuses_flat(face) {
    expect read_all(model).size == face.written.size - 2
    expect read_all(model, Options { may_recut: true }).size == face.written.size - 2
    return
  }

  expect read_all(model) fails Error { line, mistake: :not_convex }
  recut = read_all(model, Options { may_recut: true }) catch e {
    expect e == Error { line, mistake: :cannot_recut }
    return
  }

  normals = recut.map(((_, each)) => each.facet().normal())
  front = normals.max_by(normal => normal.length()) else panic("it has triangles")
  expect normals.all(normal => normal.dot(front) >= 0.0)
}

test "at any distance, a face is refused just if it's too concave both as written and as stored" (
  seed: u32,
) {
  var rng = random.new(seed)
  for _ in 0..50 {
    shape = with_divided_sides(edit rng, size: 8 << rng.below(12))
    expect_refused_just_if_too_concave(Placed.at(anywhere(edit rng), shape), plane: rng.below(3))
  }
}

// The hole may run either way, be left by its seam or by another path, and be too small to store.
test "a floor with a hole or a loop, however small, is refused just if it's too concave" (
  seed: u32,
) {
  var rng = random.new(seed)
  for _ in 0..50 {
    side = 64 << rng.below(14)
    (x, y) = (rng.below(side - 16), rng.below(side - 16))
    hole = List.filled_by(rng.between(3, 5), _ => (x + rng.below(16), y + rng.below(16)))
    way_back = [hole[0], (0, 0)].filter(_ => rng.chance(0.7))
    floor = [(0, 0)] + hole + way_back + [(side, 0), (side, side), (0, side)]
    first = if rng.chance(0.7) { 0 } else { rng.below(floor.size) }
    var shape = restarted(floor, first, step: 2 * rng.below(2) - 1)
    if rng.chance(0.3) { shape.push(shape[0]) }

    shape = shape.flat_map(spot => List.filled(if rng.chance(0.1) { 2 } else { 1 }, spot))
    expect_refused_just_if_too_concave(Placed.at(anywhere(edit rng), shape), plane: rng.below(3))
  }
}

fn scaled_by(factors: Str) -> Options {
  Options { scale: Scale.read(factors) else panic("a test's factors are wrong") }
}

fn scaled_position(numbers: Str, factors: Str) -> Xyz {
  read_all("v {numbers}\nf 1 1 1", scaled_by(factors))[0].1.a.position
}

fn scaled_normal(numbers: Str, factors: Str) -> Xyz? {
  read_all("v 0 0 0\nvn {numbers}\nf 1//1 1//1 1//1", scaled_by(factors))[0].1.a.normal
}

test "a position is multiplied before it's rounded" {
  expect scaled_position("1 2 3", "-2,0.5,-10") == xyz(-2.0, 1.0, -30.0)
  expect scaled_position("0 -0 1e-40", "-1e-9") == xyz(0.0, 0.0, 0.0)

  // None of these would survive being rounded first.
  expect scaled_position("16777217 1e39 1e-50", "3,0.001,1e9") == xyz(50331652.0, 1e36, 1e-41)
}

test "a scale of 1 rounds from the text, and any other rounds the 64-bit product" {
  above_a_tie = "16777217.000000000001 0 0"
  expect scaled_position(above_a_tie, each("1", "1,1,1")) == xyz(16777218.0, 0.0, 0.0)
  expect scaled_normal(above_a_tie, each("1", "1,1,1")) == xyz(16777218.0, 0.0, 0.0)
  expect scaled_position(above_a_tie, "1,1,2") == xyz(16777216.0, 0.0, 0.0)
}

test "a normal is divided, and brought back to its length, however long or short" {
  expect scaled_normal("3 4 0", "-9,16,-1") == xyz(-4.0, 3.0, 0.0)
  expect scaled_normal("0 0 2", "0.001") == xyz(0.0, 0.0, 2.0)
  expect scaled_normal("0 3e38 0", "-1e-9") == xyz(0.0, -3e38, 0.0)
  expect scaled_normal("1e-45 0 0", "1e9") == xyz(1e-45, 0.0, 0.0)
  expect scaled_normal(each("0 0 0", "1e-160 0 0", "1e-300 0 0"), each("1e9", "-1e-9"))
    == xyz(0.0, 0.0, 0.0)
}

test "a texture coordinate, a weight and a color aren't scaled" {
  model = "v 1 2 3 {each("1e38", "1e38 1e38 1e38")}\nvt 0.5 3\nf 1/1 1/1 1/1"
  expect read_all(model, scaled_by("10"))[0].1.a
    == Vertex { position: xyz(10.0, 20.0, 30.0), uv: uv(0.5, 3.0) }
}

test "what becomes too large is reported with its line, even if no face uses it" {
  (line, factors) = each(
    ("v 1e38 0 0", "10"),
    ("v 0 1e30 0", "1,-1e9,1"),
    ("v 0 0 1e305", "1e9"),
    ("vn 3e38 3e38 0", "1,1000,1"),
    ("vn 0 1e150 0", "1e-9"),
    ("vn 0 0 1e305", "1e-9"),
  )

  expect read_all("v 0 0 0\n{line}", scaled_by(factors)) fails Error {
    line: 2,
    mistake: :too_large,
  }
}

test "scaling lets no other mistake through" {
  half = scaled_by("0.5")
  for number in non_numbers + ["1e999"] {
    for line in ["v 1 2 {number}", "vn 1 2 {number}", "v 1 2 3 {number}"] {
      expect read_all(line, half) fails Error { line: 1, mistake: :bad_number }
    }
  }

  expect read_all("v 1 2 3 4e38", half) fails Error { line: 1, mistake: :bad_number }
  expect read_all("v 1 2", half) fails Error { line: 1, mistake: :bad_position }
  expect read_all(each("vn 1 2", "vn 1 2 3 4"), half) fails Error { line: 1, mistake: :bad_normal }
}

test "only with a scale of 1 is a number that's too large reported before a wrong count" {
  (line, wrong_count) = each(("v 1e39 0", Mistake.bad_position), ("vn 1e39 0", Mistake.bad_normal))
  expect read_all(line) fails Error { line: 1, mistake: :bad_number }
  expect read_all(line, scaled_by("0.5")) fails Error { line: 1, mistake: wrong_count }
}

test "a mirrored face keeps its cut, and each triangle's last two corners are swapped" {
  model = "v 0 1 0\nv 0 2 0\nv 0 3 0\nv 0 4 0\nvt 1\nvt 2\nvt 3\nvt 4\n"
  expect read_all(model + "f 1/1 2/2 3/3 4/4", scaled_by("-1,1,1"))
    == read_all(model + "f 1/1 3/3 2/2\nf 1/1 4/4 3/3")
}

// A spire on a dart, which has to be recut. The origin can see the back of every face.
const spire = """
  v -2 -2 -1
  v 0 -1 -1
  v 2 -2 -1
  v 0 3 -1
  v 0 0 3
  f 1 4 3 2
  f 1 2 5
  f 2 3 5
  f 3 4 5
  f 4 1 5
  """

test "whatever the factors' signs, a solid's triangles face outward, as their normals do" {
  factors = "{each("1", "-1")},{each("0.001", "-50")},{each("7", "-1")}"
  with_normal = spire + "\nvn 0 0 -1\nf 2//1 4//1 3//1"
  found = read_all(with_normal, Options { ..scaled_by(factors), may_recut: true })
  expect found.size == 7
  for (_, each) in found {
    front = each.facet().normal()
    expect front.dot(each.a.position.point()) > 0.0
    if each.a.normal is some(normal) { expect front.dot(normal.point()) > 0.0 }
  }
}
