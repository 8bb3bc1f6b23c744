import ./check
import ./warnings

test "every example knits up, and fits each of its heads" {
  for design in all() {
    expect check.flags(design.chart).is_empty()
    for size in design.sizes {
      hat = design.fit(size) else panic("nothing to cast on")
      expect warnings.for_size(design, size, hat).is_empty()
    }
  }
}
