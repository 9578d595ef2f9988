// A packed model: its triangles grouped by material, in parts that fit the index width.
import ./parts { IndexWidth, Part }
import ./vertex { Layout, Triangle }

// A name is kept byte for byte, whatever its encoding, so that it still matches its material file.
// The empty name is for faces that have no material.
pub type MaterialName = List<u8> where is_material_name(it)

// A name has to be something that one line of a text model can hold, with no ASCII control
// character but a tab.
pub fn is_material_name(name: [u8]) -> Bool {
  name.trim() == name and name.all(byte => byte == '\t' or (byte >= ' ' and byte != 0x7f))
}

// What the triangles of a group have in common. One buffer can't mix layouts, so a material has a
// group for each layout that its faces use.
pub data Surface { material: MaterialName, layout: Layout }

Surface is Ordered

pub data Group { surface: Surface, parts: List<Part> }

// The triangles that a renderer draws for these parts, in order.
pub spec fn drawn(parts: [Part]) -> [Triangle] { parts.flat_map(part => part.drawn()) }

pub spec fn fits(part: Part, layout: Layout, width: IndexWidth) -> Bool {
  part.vertices.size <= width.max_vertices
    and every each in part.vertices { each.layout() == layout }
}

pub spec fn all_fit(groups: [Group], width: IndexWidth) -> Bool {
  every group in groups {
    every part in group.parts { fits(part, group.surface.layout, width) }
  }
}

// The group has a part, and each of its parts has a triangle.
pub spec fn Group.is_filled(self) -> Bool {
  not @parts.is_empty() and every part in @parts { not part.indices.is_empty() }
}

// The groups are sorted, and no two have the same surface.
pub spec fn are_in_order(groups: [Group]) -> Bool {
  every i in 1..groups.size { groups[i - 1].surface < groups[i].surface }
}

pub type Mesh { pub readonly width: IndexWidth, pub readonly groups: List<Group> }
  // No part outgrows the index width, or has a vertex that its buffer can't store.
  claim all_fit(@groups, @width)
  // There's a group, and no group or part is empty.
  claim not @groups.is_empty() and every group in @groups { group.is_filled() }
  claim are_in_order(@groups)

pub fn Mesh.new(width: IndexWidth, take groups: List<Group>) -> Mesh {
  proved require all_fit(groups, width), are_in_order(groups)
  proved require not groups.is_empty(), every group in groups { group.is_filled() }
  claim result.width == width and result.groups == old groups

  Mesh { width, groups }
}
