// What writing and reading a packed file have in common. FORMAT.md describes the file.
import ./vertex { Layout }

pub const magic = "IMPK"
pub const version: u16 = 1
pub const alignment = 16

pub fn attribute_flags(layout: Layout) -> u32 {
  (if layout.has_normal { 1 } else { 0 }) + (if layout.has_uv { 2 } else { 0 })
}

pub fn layout_from_flags(flags: u32) -> Layout? {
  claim (result is not none) == (flags <= 3)
  claim if result is some(layout) { attribute_flags(layout) == flags }

  if flags > 3 { none } else { Layout { has_normal: flags % 2 == 1, has_uv: flags >= 2 } }
}
