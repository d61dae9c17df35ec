// A helper for the tests that draw programs.

// Makes a drawn access valid, without taking any type from it. `sizes` has the field's size in each
// record, and those in `types` come to share one. Sizes that were equal stay equal, so earlier
// accesses stay valid.
pub fn unify_sizes<T: Equal + Plain>(edit sizes: [T], types: [Int]) {
  for record in types {
    (kept, dropped) = (sizes[types[0]], sizes[record])
    for edit size in sizes {
      if size == dropped { size = kept }
    }
  }
}
