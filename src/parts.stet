// A part is what a renderer draws in one call: a buffer of vertices, and triangles that index it.
import ./vertex { Triangle, Vertex }

// The index with all bits set is never used, since graphics APIs take it to mean "restart".
pub table IndexWidth | bits: Int | max_vertices: Int {
  byte               | 8         | 0xff
  short              | 16        | 0xffff
  long               | 32        | 0xffff_ffff
}

// A part may use every other index, so none is divided sooner than its width demands.
claim every width: IndexWidth { width.max_vertices == (1 << width.bits) - 1 }

pub fn IndexWidth.with_bits(bits: Int) -> IndexWidth? {
  claim (result is not none) == (bits is 8 | 16 | 32)
  claim if result is some(width) { width.bits == bits }

  IndexWidth.all.first_where(width => width.bits == bits)
}

pub data Indices { a: u32, b: u32, c: u32 }

pub type Part { pub readonly vertices: List<Vertex> = [], pub readonly indices: List<Indices> = [] }
  // No index ever reaches beyond its own part's vertices.
  claim every each in @indices {
    each.a < @vertices.size and each.b < @vertices.size and each.c < @vertices.size
  }

// Returns none if an index reaches beyond the vertices.
pub fn Part.checked(take vertices: List<Vertex>, take indices: List<Indices>) -> Part? {
  claim if result is some(part) {
    part.vertices == old vertices and part.indices == old indices
  }

  claim (result is none)
    == any each in old indices { max(each.a, max(each.b, each.c)) >= old vertices.size }

  if indices.any(each => max(each.a, max(each.b, each.c)) >= vertices.size) { return none }
  Part { vertices, indices }
}

// The triangles that a renderer draws for this part.
pub spec fn Part.drawn(self) -> [Triangle] { looked_up(@indices, @vertices) }

pub spec fn looked_up(indices: [Indices], vertices: [Vertex]) -> [Triangle] {
  indices.map(each => Triangle { a: vertices[each.a], b: vertices[each.b], c: vertices[each.c] })
}

pub spec fn are_distinct(vertices: [Vertex]) -> Bool {
  every i in 0..vertices.size {
    every j in 0..i { vertices[i] != vertices[j] }
  }
}

// Whether each vertex is a corner of some triangle.
pub spec fn Part.uses_every_vertex(self) -> Bool {
  every index in 0..@vertices.size {
    any each in @indices { each.a == index or each.b == index or each.c == index }
  }
}

// A part that's still being filled.
pub type Builder { pub readonly part: Part = Part {}, index_of: Map<Vertex, u32> = Map() }
  claim every known, index in @index_of {
    index < @part.vertices.size and @part.vertices[index] == known
  }
  claim every index, known in @part.vertices {
    @index_of.get(known) is some(found) and found == index
  }

pub fn Builder.new() -> Builder {
  claim result.part.vertices.is_empty() and result.part.indices.is_empty()

  Builder {}
}

// Returns how many vertices the part would have if the triangle were added.
pub fn Builder.size_with(self, triangle: Triangle) -> Int {
  claim @part.vertices.size <= result <= @part.vertices.size + 3

  Triangle { a, b, c } = triangle
  @part.vertices.size
    + Int(not @index_of.has(a))
    + Int(b != a and not @index_of.has(b))
    + Int(c != a and c != b and not @index_of.has(c))
}

pub fn Builder.add(edit self, triangle: Triangle) {
  proved require @size_with(triangle) <= IndexWidth.long.max_vertices
  claim @part.drawn() == (old self).part.drawn() + [triangle]
  claim @part.vertices.size == (old self).size_with(triangle)
  claim every each in @part.vertices {
    (old @part.vertices).has(each) or each == triangle.a or each == triangle.b or each == triangle.c
  }

  claim if (old self).part.uses_every_vertex() { @part.uses_every_vertex() }

  a = @intern(triangle.a)
  b = @intern(triangle.b)
  c = @intern(triangle.c)
  @part.indices.push(Indices { a, b, c })
}

// Returns the corner's index, and first adds it as a vertex if the part has none that's the same.
fn Builder.intern(edit self, corner: Vertex) -> u32 {
  proved require @part.vertices.size <= IndexWidth.long.max_vertices

  next = u32(@part.vertices.size)
  index = @index_of.get_or_insert(corner, next)
  if index == next { @part.vertices.push(corner) }
  index
}

pub fn Builder.finish(take self) -> Part {
  claim result == (old self).part

  // Corners that match were merged.
  claim are_distinct(result.vertices)

  take @part
}
