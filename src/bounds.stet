// The smallest box along the axes that holds a mesh.
import ./mesh { Mesh }
import ./vertex { Coordinate, Xyz }

pub data Bounds { low: Xyz, high: Xyz }

spec fn Bounds.holds(self, point: Xyz) -> Bool {
  @low.x.rank() <= point.x.rank() <= @high.x.rank()
    and @low.y.rank() <= point.y.rank() <= @high.y.rank()
    and @low.z.rank() <= point.z.rank() <= @high.z.rank()
}

pub fn of(mesh: Mesh) -> Bounds {
  // Every mesh has a vertex to start from.
  claim never panics

  // No vertex lies outside the bounds.
  claim every group in mesh.groups {
    every part in group.parts {
      every each in part.vertices { result.holds(each.position) }
    }
  }

  first = mesh.groups[0].parts[0].vertices[0].position
  var found = Bounds { low: first, high: first }
  for group in mesh.groups {
    for part in group.parts {
      for each in part.vertices { found = widened(found, each.position) }
    }
  }

  found
}

fn widened(bounds: Bounds, point: Xyz) -> Bounds {
  Bounds { low, high } = bounds
  Bounds {
    low: Xyz { x: lower(low.x, point.x), y: lower(low.y, point.y), z: lower(low.z, point.z) },
    high: Xyz {
      x: higher(high.x, point.x),
      y: higher(high.y, point.y),
      z: higher(high.z, point.z),
    },
  }
}

fn lower(a: Coordinate, b: Coordinate) -> Coordinate {
  if b.rank() < a.rank() { b } else { a }
}

fn higher(a: Coordinate, b: Coordinate) -> Coordinate {
  if b.rank() > a.rank() { b } else { a }
}
