import ./helpers { alone, gong_at }
import ./patterns { Pattern }

test "Seesaw at half strength lifts the right rim by 9 units, and lowers the left by as much" {
  rim = outline(gong_at([0, 50]), :ring(1.0))
  expect rim.starts_with("M940.0 601.0L") and rim.contains("L60.0 619.0L")
}

test "a pattern doesn't move its own lines" (pattern: Pattern) {
  gong = alone(pattern, 100, 0.0)
  for line in pattern.lines() { expect outline(gong, line) == outline(Gong {}, line) }
}
