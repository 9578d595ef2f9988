// Groups triangles by surface, and divides each group into parts that fit the index width.
import ./mesh { Group, Mesh, Surface, drawn, fits }
import ./parts { Builder, IndexWidth, Part, are_distinct }
import ./vertex { Triangle }

// The parts of one group. Triangles go into the open part, in order, until one doesn't fit.
type Splitter { full: List<Part> = [], open: Builder = Builder.new() }

spec fn Splitter.triangles(self) -> [Triangle] { drawn(@full) + @open.part.drawn() }

spec fn Splitter.is_sound(self, surface: Surface, width: IndexWidth) -> Bool {
  fits(@open.part, surface.layout, width)
    and @open.part.uses_every_vertex()
    and every part in @full {
      fits(part, surface.layout, width)
        and are_distinct(part.vertices)
        and part.uses_every_vertex()
        and not part.indices.is_empty()
    }
}

fn Splitter.add(edit self, triangle: Triangle, width: IndexWidth) {
  claim @triangles() == (old self).triangles() + [triangle]

  // A part is only divided when it has to be.
  claim if (old self).open.size_with(triangle) <= width.max_vertices { @full == old @full }

  // Most triangles would fit even with three new corners, so those needn't be looked up twice.
  is_nearly_full = @open.part.vertices.size + 3 > width.max_vertices
  if is_nearly_full and @open.size_with(triangle) > width.max_vertices {
    @full.push(replace(edit @open, Builder.new()).finish())
  }

  @open.add(triangle)
}

fn Splitter.finish(take self) -> List<Part> {
  claim drawn(result) == (old self).triangles()
  claim result == old @full + [old @open.part]

  Splitter { full, open } = take self
  full + [open.finish()]
}

pub type Packer { pub readonly width: IndexWidth, splitters: Map<Surface, Splitter> }
  claim every surface, splitter in @splitters { splitter.is_sound(surface, @width) }
  claim every _, splitter in @splitters { not splitter.open.part.indices.is_empty() }

// The triangles that have been added for a surface, in order.
pub spec fn Packer.triangles(self, surface: Surface) -> [Triangle] {
  if @splitters.get(surface) is some(splitter) { splitter.triangles() } else { [] }
}

pub fn Packer.new(width: IndexWidth) -> Packer {
  claim result.width == width
  claim every surface: Surface { result.triangles(surface) == [] }

  Packer { width, splitters: Map() }
}

pub fn Packer.add(edit self, surface: Surface, triangles: [Triangle]) {
  require not triangles.is_empty(), triangles.all(each => each.has_layout(surface.layout))
  claim @width == old @width
  claim @triangles(surface) == (old self).triangles(surface) + triangles
  claim every other: Surface {
    other == surface or @triangles(other) == (old self).triangles(other)
  }

  edit splitter = @splitters.get_or_insert_by(surface, () => Splitter {})
  spec before = splitter.triangles()
  for done, triangle in triangles {
    invariant splitter.triangles() == before + triangles[..done]
    invariant splitter.is_sound(surface, @width)
    invariant not splitter.open.part.indices.is_empty()
      or (done == 0 and splitter.open.part.vertices.is_empty())

    splitter.add(triangle, @width)
  }
}

// Whether no triangle has been added.
pub fn Packer.is_empty(self) -> Bool {
  claim result == every surface: Surface { @triangles(surface) == [] }

  @splitters.is_empty()
}

// The groups are sorted, so those of one material are side by side.
pub fn Packer.finish(take self) -> Mesh {
  proved require not @is_empty()
  claim result.width == old @width

  // Each group draws exactly the triangles that were added for its surface, corner for corner.
  claim every group in result.groups { drawn(group.parts) == (old self).triangles(group.surface) }

  // Each surface that has triangles has exactly one group.
  claim every surface: Surface {
    (old self).triangles(surface) == []
      or result.groups.count(group => group.surface == surface) == 1
  }

  // Within a part, corners that match were merged.
  claim every group in result.groups {
    every part in group.parts { are_distinct(part.vertices) }
  }

  // No vertex is stored that isn't drawn, so none can widen the bounds for nothing.
  claim every group in result.groups {
    every part in group.parts { part.uses_every_vertex() }
  }

  width = @width
  var groups = List<Group>()
  spec surfaces = @splitters.keys()
  for done, (surface, splitter) in take @splitters.into_list() {
    invariant every each: Surface {
      groups.count(group => group.surface == each) == if surfaces[..done].has(each) { 1 } else { 0 }
    }

    invariant groups.size == done and every i, group in groups { group.surface == surfaces[i] }
    invariant every group in groups { group.is_filled() }

    groups.push(Group { surface, parts: splitter.finish() })
  }

  // No two groups tie, so sorting puts each strictly after the last.
  prove groups.all_distinct(group => group.surface)
  spec unsorted = groups
  groups.sort_by(group => group.surface)
  proof permutation_distinct(groups, unsorted, group => group.surface)
  Mesh.new(width, groups)
}
