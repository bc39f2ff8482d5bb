// How the corners are numbered changes neither whether they pack, nor their radii. Long strips are
// tried in the script test/numbering.stet.
import circles { Boundary, Condition, NotPacked, Options, Pattern, pack }
import random
import /src/angles { angle_sum }
import /src/samples { flower, ragged, random_radii, renumbered }
import ./helpers { pack_allowing_full_turn, radii_of }

test "angles that nearly close the outline give the same radii, whichever corner is first" {
  square = Map.of([1, 2, 3, 4], corner => (corner, Condition.angle(1.571)))
  options = Options { tolerance: 1e-3 }
  first = radii_of(pack(Pattern(flower(4)), square, options))
  turned = radii_of(pack(Pattern(renumbered(flower(4), [0, 2, 3, 4, 1])), square, options))
  expect turned[2].is_near(first[1], 1e-12)
}

// The conditions are drawn near a packing's own, so that they can nearly always be met.
test "on any boundary, renumbering changes neither the outcome nor the radii" (seed: u32) {
  var rng = random.new(seed)
  pattern = Pattern(ragged(rng.between(3, 20), edit rng))
  var boundary = random_radii(pattern, 2.0, edit rng)
  known = radii_of(pack_allowing_full_turn(pattern, boundary))
  (angle_share, limit_share) = each((1.0, 0.0), (0.0, 1.0), (0.4, 0.7))
  for corner in pattern.boundary {
    angle = angle_sum(pattern, known, corner) + 1e-5 * rng.normal()
    if rng.chance(angle_share) {
      boundary[corner] = :angle(angle)
    } else if rng.chance(limit_share) {
      boundary[corner] = :at_least(known[corner] * 0.5.pow(rng.float()), angle)
    }
  }

  var numbers = List.filled_by(pattern.corner_count, corner => corner)
  rng.shuffle(edit numbers)
  options = Options { tolerance: 1e-3 }
  first = success_and_radii(pattern, boundary, options)
  second = success_and_radii(
    Pattern(renumbered(pattern.triangles, numbers)),
    Map.of_pairs(boundary.map((corner, condition) => (numbers[corner], condition))),
    options,
  )

  expect first.0 == second.0 and first.1.size == second.1.size
  for corner, radius in first.1 {
    expect (second.1[numbers[corner]] / radius).is_near(1.0, 1e-9)
  }
}

// Says whether it packed, and gives the radii, unless the boundary is refused.
fn success_and_radii(pattern: Pattern, boundary: Boundary, options: Options) -> (Bool, List<F64>) {
  packing = pack(pattern, boundary, options) catch e {
    return (false, if e is NotPacked(refused) { radii_of(refused.attempt) } else { [] })
  }

  (true, radii_of(packing))
}
