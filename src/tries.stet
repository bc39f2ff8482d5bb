// One try at packing without overlap, with one set of limits.

part of circles

// A try that fails doesn't end the search, so its failure is a value.
type Try = apart(Packing) | flawed(NotPacked) | impossible(BoundaryError)

// Packs once, and counts an overlap as a flaw.
fn try_once(pattern: Pattern, boundary: Boundary, options: Options) -> Try {
  claim if result is :apart(packing) { extent.are_apart(packing.circles, options.tolerance) }
  claim if result is :apart(packing) { identical(packing, pack(pattern, boundary, options)) }
  claim if result is :apart(packing) { is_true_report(packing, pattern, boundary) }
  claim if result is :impossible(error) { boundaries.is_at_fault(pattern, boundary, error) }
  claim if result is :flawed(refused) {
    is_true_refusal(refused, pattern, boundary, options.tolerance)
  }

  packing = pack(pattern, boundary, options) catch error {
    return match take error {
      NotPacked(refused) => :flawed(refused)
      BoundaryError(fault) => :impossible(fault)
    }
  }

  (first, second) = packing.find_overlap(options.tolerance) else return :apart(packing)
  :flawed(NotPacked { flaw: :overlap(first, second), attempt: packing })
}

// How many times as large the largest circle is as the smallest.
fn Packing.size_ratio(self) -> F64 {
  var largest = 0.0, smallest = F64.infinity()
  for circle in @circles {
    (largest, smallest) = (max(largest, circle.radius), min(smallest, circle.radius))
  }

  largest / smallest
}
