// Values that several modules' tests use.
import ./mesh { Mesh, Surface }
import ./packer { Packer }
import ./parts { IndexWidth, Part }
import ./vertex { Coordinate, Triangle, Uv, Vertex, Xyz }

pub fn coordinate(value: F32) -> Coordinate {
  Coordinate.from_float(value) else panic("a test's number isn't finite")
}

pub fn xyz(x: F32, y: F32, z: F32) -> Xyz {
  Xyz { x: coordinate(x), y: coordinate(y), z: coordinate(z) }
}

pub fn uv(u: F32, v: F32) -> Uv { Uv { u: coordinate(u), v: coordinate(v) } }

// A different vertex for each number.
pub fn numbered(number: Int) -> Vertex { Vertex { position: xyz(F32(number), 0.0, 0.0) } }

pub fn triangle(a: Int, b: Int, c: Int) -> Triangle {
  Triangle { a: numbered(a), b: numbered(b), c: numbered(c) }
}

pub fn triangles_of(part: Part) -> List<Triangle> {
  part.indices.map(each => Triangle {
    a: part.vertices[each.a],
    b: part.vertices[each.b],
    c: part.vertices[each.c],
  })
}

// Packs triangles, each with the name of its material.
pub fn packed(triangles: [(Text, Triangle)], width: IndexWidth) -> Mesh {
  var packer = Packer.new(width)
  for (name, each) in triangles {
    packer.add(Surface { material: name.bytes, layout: each.a.layout() }, [each])
  }

  packer.finish()
}

// Gives the other corners the first one's layout, by leaving out or borrowing attributes.
pub fn with_one_layout(each: Triangle) -> Triangle {
  like_first = [each.b, each.c].map(corner => Vertex {
    position: corner.position,
    normal: each.a.normal.map(normal => corner.normal else normal),
    uv: each.a.uv.map(uv => corner.uv else uv),
  })

  Triangle { a: each.a, b: like_first[0], c: like_first[1] }
}
