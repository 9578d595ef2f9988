// The proofs take these rules as given, on both sides of each claim. So they're set here against
// the words of FORMAT.md.

test "a name has no control character but a tab, and no space or tab at either end" {
  expect is_material_name("")
  for code in 0..256 {
    byte = u8(code)
    is_control = code is 0..=31 | 127
    expect is_material_name(['a', byte, 'b']) == (not is_control or code == 9)
    expect is_material_name([byte, 'a']) == (not is_control and code != 32)
    expect is_material_name(['a', byte]) == (not is_control and code != 32)
  }
}

fn surface(name: Str, has_normal: Bool, has_uv: Bool) -> Surface {
  Surface { material: name.bytes, layout: Layout { has_normal, has_uv } }
}

test "surfaces sort by the name's bytes, then by normals, and then by texture coordinates" {
  in_order = [
    surface("", has_normal: true, has_uv: true),
    surface("Z", has_normal: true, has_uv: true),
    surface("a", has_normal: false, has_uv: false),
    surface("a", has_normal: false, has_uv: true),
    surface("a", has_normal: true, has_uv: false),
    surface("a", has_normal: true, has_uv: true),
    surface("aa", has_normal: false, has_uv: false),
    surface("b", has_normal: false, has_uv: false),
    surface("é", has_normal: false, has_uv: false),
  ]

  for i, first in in_order {
    for j, second in in_order { expect (first < second) == (i < j) }
  }
}
