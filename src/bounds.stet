// The smallest box along the axes that holds a mesh.
import ./geometry
import ./mesh { Group, Mesh }
import ./parts { Part }
import ./vertex { Coordinate, Xyz }

pub data Bounds { low: Xyz, high: Xyz }

pub fn Bounds.size(self) -> F64 { geometry.size_of([@low.point(), @high.point()]) }

spec fn Bounds.holds(self, point: Xyz) -> Bool {
  @low.x.rank() <= point.x.rank() <= @high.x.rank()
    and @low.y.rank() <= point.y.rank() <= @high.y.rank()
    and @low.z.rank() <= point.z.rank() <= @high.z.rank()
}

spec fn Bounds.holds_part(self, part: Part) -> Bool {
  every each in part.vertices { @holds(each.position) }
}

spec fn Bounds.holds_group(self, group: Group) -> Bool {
  every part in group.parts { @holds_part(part) }
}

spec fn has_vertex(mesh: Mesh, is_wanted: fn(Xyz) -> Bool) -> Bool {
  any group in mesh.groups {
    any part in group.parts {
      any each in part.vertices { is_wanted(each.position) }
    }
  }
}

// Whether each of the three sides that meet at this corner of a box touches a vertex.
spec fn touches(corner: Xyz, mesh: Mesh) -> Bool {
  opaque

  has_vertex(mesh, point => point.x == corner.x)
    and has_vertex(mesh, point => point.y == corner.y)
    and has_vertex(mesh, point => point.z == corner.z)
}

pub fn of(mesh: Mesh) -> Bounds {
  // Every mesh has a vertex to start from.
  claim never panics

  // No vertex lies outside the bounds.
  claim every group in mesh.groups { result.holds_group(group) }

  // No smaller box would do.
  claim touches(result.low, mesh) and touches(result.high, mesh)

  first = mesh.groups[0].parts[0].vertices[0].position
  var found = Bounds { low: first, high: first }
  for g, group in mesh.groups {
    invariant every done in mesh.groups[..g] { found.holds_group(done) }

    for p, part in group.parts {
      for v, each in part.vertices {
        invariant every done in mesh.groups[..g] { found.holds_group(done) }
        invariant every done in group.parts[..p] { found.holds_part(done) }
        invariant every done in part.vertices[..v] { found.holds(done.position) }

        found = widened(found, each.position)
      }
    }
  }

  found
}

fn widened(bounds: Bounds, point: Xyz) -> Bounds {
  Bounds { low, high } = bounds
  Bounds {
    low: Xyz { x: lower(low.x, point.x), y: lower(low.y, point.y), z: lower(low.z, point.z) },
    high: Xyz {
      x: higher(high.x, point.x),
      y: higher(high.y, point.y),
      z: higher(high.z, point.z),
    },
  }
}

fn lower(a: Coordinate, b: Coordinate) -> Coordinate {
  if b.rank() < a.rank() { b } else { a }
}

fn higher(a: Coordinate, b: Coordinate) -> Coordinate {
  if b.rank() > a.rank() { b } else { a }
}
