import ./outlines { Outline, Vertex }
import ./tolerances { default_tolerance }

// A rounding of a right angle, which uses as much of each edge as its radius.
fn round(radius: F64, priority: Int = 0) -> Request {
  corner = Vertex { x: 0.0, y: 0.0, cut: :round(radius), priority }
  outline = Outline.open([Vertex { x: 0.0, y: 1.0 }, corner, Vertex { x: 1.0, y: 0.0 }])
  Request.at(outline, 1, default_tolerance)
}

fn bevel(asked: F64, priority: Int = 0) -> Request { Request { asked, priority, shape: :bevel } }

fn received(smallest: F64, requests: [Request], lengths: [Distance]) -> List<F64> {
  share(requests, lengths, SmallestRadius(smallest)).map(report => report.received.round_to(9))
}

test "the room that a dropout frees goes to its equal" {
  // They'd get 4 and 6.
  reports = share([round(8.0), round(12.0)], [10.0, 99.0], SmallestRadius(5.0))
  expect reports.map(report => report.received.round_to(9)) == [0.0, 10.0]
  expect reports.all(report => report.limit == Limit { edge: 0, reason: :too_short })
  expect received(5.0, [bevel(8.0), round(8.0)], [9.0, 99.0]) == [8.0, 0.0]
}

test "a dropout's room goes to a lower priority, even on the edge that was too short" {
  expect received(3.0, [round(5.0, 1), bevel(5.0)], [2.0, 99.0]) == [0.0, 2.0]
  expect received(3.0, [round(5.0, 1), round(5.0)], [4.0, 99.0]) == [4.0, 0.0]
  expect received(3.0, [round(5.0, 1), round(5.0), bevel(0.0)], [4.0, 99.0, 2.0]) == [0.0, 4.0, 0.0]
}

test "of two equals that would both be too small, the one that asked for more is rounded" {
  expect received(7.0, [round(8.0), round(12.0)], [10.0, 99.0]) == [0.0, 10.0]
  expect received(7.0, [round(12.0), round(8.0)], [10.0, 99.0]) == [10.0, 0.0]
  expect received(3.0, [round(2.0), round(1.5)], [3.0, 99.0]) == [2.0, 0.0]
}

test "two equals that asked for the same, and would both be too small, both stay sharp" {
  expect received(3.0, [round(5.0), round(5.0)], [4.0, 99.0]) == [0.0, 0.0]
}

test "a rounding that could never be large enough doesn't take its equal with it" {
  (asked, own_edge) = (each(5.0, 50.0), each(1.0, 2.0, 2.5))
  expect received(3.0, [round(asked), round(3.5), bevel(0.0)], [4.0, 99.0, own_edge])
    == [0.0, 3.5, 0.0]
  expect received(3.0, [round(5.0), round(5.0), bevel(0.0)], [4.0, 99.0, own_edge])
    == [0.0, 4.0, 0.0]
}

test "the most crowded drop out first, which may save the next" {
  expect received(3.0, List.filled(3, round(5.0)), [4.0, 4.5, 99.0]) == [0.0, 0.0, 4.5]
}

test "a file's last decimal doesn't pick which of several like corners stay" {
  var lengths = List<Distance>.filled(5, 4.0)
  lengths[each(0..5)] = each(4.000001, 3.999999)
  expect received(3.0, List.filled(5, round(5.0)), lengths) == List.filled(5, 0.0)
}

test "a neighbor that grows takes its share from the corner beyond, which may drop out in turn" {
  // Without a smallest radius they get 1, 1, 3.5 and 3.5.
  corners = [round(5.0), bevel(5.0), round(5.0), round(5.0)]
  expect received(2.0, corners, [2.0, 4.5, 7.0, 99.0]) == [0.0, 2.0, 2.5, 4.5]
  expect received(3.0, corners, [2.0, 4.5, 7.0, 99.0]) == [0.0, 2.0, 0.0, 5.0]
}

test "a neighbor that grows can crowd out a corner that had already been served" {
  // The bevel first stops at 2.9999, which leaves 3 for the next corner.
  corners = [round(5.0), bevel(5.0), round(5.0)]
  expect received(3.0, corners, [5.9998, 5.9999, 99.0]) == [0.0, 5.0, 0.0]
}

// The middle two each drop out for a larger request, which then drops out for a larger one still.
fn coming_back(first: F64, second: F64, between: Distance) -> List<F64> {
  corners = [20.0, 6.0, first, second, 6.0, 20.0].map(radius => round(radius))
  sizes = received(4.9, corners, [21.0, 5.0, between, 5.0, 21.0, 99.0])
  expect sizes[..2] == [20.0, 0.0] and sizes[4..] == [0.0, 20.0]
  copy sizes[2..4]
}

test "two neighbors that fit after all share the edge between them, or the usual rules choose" {
  expect coming_back(5.0, 5.0, 9.9) == [4.95, 4.95]
  expect coming_back(4.0, 5.0, 8.0) == [0.0, 5.0] and coming_back(5.0, 4.0, 8.0) == [5.0, 0.0]
  expect coming_back(5.0, 5.0, 8.0) == [0.0, 0.0]
}

test "a dropout doesn't come back at an equal's cost, but does at a lower priority's" {
  (priority, between, expected) =
    each((0, 7.0, [3.0, 4.0]), (0, 6.9, [3.0, 0.0]), (-1, 6.9, [2.9, 4.0]), (1, 6.9, [3.0, 3.9]))
  corners = [bevel(3.0, priority), round(4.0), round(5.0), round(5.0)]
  expect received(3.0, corners, [between, 5.0, 5.8, 99.0])[..2] == expected
}

test "a lone corner that's too small beside its own other end drops out" {
  expect received(2.0, [round(5.0)], [4.0]) == [2.0] and received(3.0, [round(5.0)], [4.0]) == [0.0]
}
