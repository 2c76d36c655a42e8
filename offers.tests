import math { pi }
import ./outlines { Outline, Vertex }
import ./tolerances { default_tolerance }

fn bevel(asked: F64) -> Request { Request { asked, priority: 0, shape: :bevel } }

// Returns the offer to vertex 1, where edge 0 is all its own and edge 1 has a rival.
fn offer_to(request: Request, length_before: F64, length_after: F64, rival: Rival) -> Report {
  before = Room { edge: 0, length: length_before, rival: :yields }
  Site { vertex: 1, request, before, after: Room { edge: 1, length: length_after, rival } }.offer()
}

test "a request that fits is granted in full, even if it only just does" {
  expect offer_to(bevel(4.0), 4.0, 10.0, :took(6.0)) == Report {
    vertex: 1,
    asked: 4.0,
    received: 4.0,
    used_before: 4.0,
    used_after: 4.0,
    limit: none,
  }
}

test "the edge that allows the least is the one that's blamed" {
  asked = each(50.0, 1e60)
  first = offer_to(bevel(asked), 3.0, 10.0, :yields)
  expect first.received == 3.0 and first.limit == Limit { edge: 0, reason: :too_short }
  second = offer_to(bevel(asked), 10.0, 3.0, :yields)
  expect second.received == 3.0 and second.limit == Limit { edge: 1, reason: :too_short }
}

test "room is left for the rival" {
  expect offer_to(bevel(8.0), 99.0, 10.0, :took(7.0)).received == 3.0
  expect offer_to(bevel(8.0), 99.0, 10.0, :took(10.0)).received == 0.0
  expect offer_to(bevel(8.0), 99.0, 10.0, :took_all).received == 0.0
  expect offer_to(bevel(8.0), 99.0, 10.0, :waits(bevel(12.0))).received == 4.0
  expect offer_to(bevel(12.0), 99.0, 10.0, :waits(bevel(8.0))).received == 6.0
  expect offer_to(bevel(1e-300), 99.0, 10.0, :waits(bevel(1e2))).received.is_near(1e-301, 1e-315)
}

test "a corner that uses no edge is never reduced" {
  smooth = Request { asked: 5.0, priority: 0, shape: :untouched }
  report = offer_to(smooth, 1.0, 1.0, :took_all)
  expect report.received == 5.0 and report.used_after == 0.0 and report.limit is none
}

test "a radius that no circle can have is blamed on the arc" {
  right = Vertex { x: 10.0, y: 0.0, sweep: pi, cut: :round(8.0) }
  request = Request.at(Outline.closed([Vertex { x: -10.0, y: 0.0 }, right]), 1, default_tolerance)
  report = offer_to(request, 20.0, 10.0 * pi, :yields)
  expect report.received.is_near(5.0, 1e-12)
  expect report.limit == Limit { edge: 1, reason: :too_narrow }
}
