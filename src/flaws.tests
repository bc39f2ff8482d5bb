import math { tau }
import ./boundary { equal_radii }
import ./goals { angle_errors, goals_for }
import ./samples { coins, flower }

fn flaw_in(circles: [Circle], tolerance: F64 = 1e-9) -> Flaw? {
  find_flaw(
    Pattern(flower(circles.size - 1)) catch _ { panic("a flower is a patch") },
    circles,
    circles.map(_ => 0.0),
    tolerance,
  )
}

test "a circle that's out of place is found, unless it's within the tolerance" {
  var circles = coins(6)
  expect flaw_in(circles) is none
  circles[1].x += each(0.002, -0.002)
  expect flaw_in(circles, 0.0009) is some(:no_contact(0, 1, _))
  expect flaw_in(circles, 0.0011) is none
}

test "a circle that isn't real is found" {
  var circles = coins(6)
  bad = each(F64.nan(), F64.infinity())
  circles[2] = each(
    Circle { ..circles[2], x: bad },
    Circle { ..circles[2], y: bad },
    Circle { ..circles[2], radius: bad },
    Circle { ..circles[2], radius: 0.0 },
  )
  expect flaw_in(circles) == :out_of_range(2)
}

test "a mirror image and a double turn are found, though every contact holds" {
  expect flaw_in(coins(6).map(circle => Circle { ..circle, y: -circle.y })) == :folded(0)
  expect flaw_in(coins(12)) == :wrong_turns(0)
}

test "an angle that doesn't close is measured and found" {
  pattern = Pattern(flower(5))
  errors = angle_errors(goals_for(pattern, equal_radii(pattern, 1.0), coins(5)), coins(5))
  expect errors[0].is_near(-tau / 6.0, 1e-12) and errors[1..].all(error => error == 0.0)
  expect find_flaw(pattern, coins(5), errors, 1e-9) == :wrong_angle(0, errors[0])
}
