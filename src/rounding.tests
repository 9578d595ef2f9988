import ./samples { xyz }

// With so few widths, many faces tie.
type Width = Int where 0 <= it <= 4

test "the first of the widest faces that are refused is named" (widths: List<(Width, Width)>) {
  var suspects = Suspects.new()
  for line, (a, b) in widths {
    suspects.add(Suspect { line, width: F64(max(a, b)), deciding_width: F64(min(a, b)) })
  }

  hidden = each(0..5)
  var wanted: Int? = none, widest = 0
  for line, (a, b) in widths {
    if a > hidden and b > hidden and max(a, b) > widest { (wanted, widest) = (line, max(a, b)) }
  }

  model = Bounds { low: xyz(0.0, 0.0, 0.0), high: xyz(F32(hidden) * 1e6, 0.0, 0.0) }
  expect suspects.spoiled_line(model) == wanted
}
