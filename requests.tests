import math { pi }
import ./outlines { Cut, Vertex }
import ./sides { sides_of }
import ./tolerances { default_tolerance }

// Returns the request at the right-hand corner of a half disc of radius 10.
fn on_half_disc(cut: Cut) -> Request {
  vertices = [Vertex { x: -10.0, y: 0.0 }, Vertex { x: 10.0, y: 0.0, sweep: pi, cut }]
  Request.at(Outline.closed(vertices), 1, default_tolerance)
}

test "a rounding is limited by the circles that exist, and a bevel isn't" {
  expect on_half_disc(:round(3.0)).ceiling() == 3.0
  expect on_half_disc(:round(8.0)).ceiling().is_near(5.0, 1e-12)
  expect on_half_disc(:bevel(8.0)).ceiling() == 8.0
}

test "a bevel uses its size along each edge, and is straight" {
  request = on_half_disc(:bevel(8.0))
  expect request.usage(each(Arm.all), 3.0) == 3.0 and request.sweep(3.0, 3.0, 3.0) == 0.0
}

test "a vertex in the middle of a straight side uses nothing" {
  side = Outline.open(List.filled_by(3, i => Vertex { x: F64(i), y: 0.0 }))
  request =
    Request.at(side.with_every_corner(each(Cut.round(2.0), Cut.bevel(2.0))), 1, default_tolerance)
  expect request.ceiling() == 2.0 and request.usage(each(Arm.all), 2.0) == 0.0
}

test "between two sides, a rounding is limited by an arc that's past a joint" {
  hook = Outline.open([
    Vertex { x: 0.0, y: 30.0 },
    Vertex { x: 0.0, y: 0.0, cut: :round(15.0) },
    Vertex { x: 2.0, y: 0.0, sweep: pi },
    Vertex { x: 2.0, y: 40.0 },
  ])

  sides = sides_of(hook, default_tolerance)
  request = Request.starting(hook, sides, 1, default_tolerance)
  expect request.ceiling().is_near(11.0, 1e-12)
  expect request.shape is :round(rounding) and rounding.tightest() == (Arm.after, 1)
  expect request.usage(:after, 5.0).round_to(6) == 6.027158
  expect Request.at(hook, 1, default_tolerance).ceiling() == 15.0
}
