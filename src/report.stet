// Makes the Packing that reports on some circles, and reads one, for the calls in circles.stet.

part of circles

// Measures the gaps and the angle errors of circles that have just been laid out.
fn report_on(
  take circles: List<Circle>,
  pattern: Pattern,
  boundary: Boundary,
  rounds: Int,
) -> Packing {
  proved require boundaries.fits(pattern, boundary), circles.size == pattern.corner_count

  wanted = goals.goals_for(pattern, boundary, circles)
  angle_errors = goals.angle_errors(wanted, circles)
  proof goals.goals_give_true_errors(wanted, pattern, boundary, circles, angle_errors)
  contacts = pattern.edges().map(((first, second)) => {
    Contact { first, second, gap: measures.gap(circles[first], circles[second]) }
  })

  Packing { circles, contacts, angle_errors, rounds, goals: wanted }
}

// Scaling and moving round each circle, so the gaps and the angle errors are measured again.
fn Packing.with_circles(self, take circles: List<Circle>) -> Packing {
  contacts = @contacts.map(contact => {
    Contact { ..contact, gap: measures.gap(circles[contact.first], circles[contact.second]) }
  })

  angle_errors = goals.angle_errors(@goals, circles)
  Packing { circles, contacts, angle_errors, rounds: @rounds, goals: @goals }
}

fn Packing.picture(self) -> distortion.Picture {
  distortion.Picture { circles: @circles, angle_errors: @angle_errors }
}

// The size of the largest of the items' errors. One that isn't a number counts as that.
fn worst_of<T>(items: [T], error_of: fn(T) -> F64) -> F64 {
  var worst = 0.0
  for item in items { worst = max(worst, error_of(item).abs()) }
  worst
}
