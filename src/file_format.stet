// What writing and reading a packed file have in common. FORMAT.md describes the file.
import ./vertex { Layout }

pub const magic = "IMPK"
pub const version: u16 = 1
pub const alignment = 16

pub fn attribute_flags(layout: Layout) -> u32 {
  (if layout.has_normal { 1 } else { 0 }) + (if layout.has_uv { 2 } else { 0 })
}
