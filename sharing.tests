// Shares the edges among bevels, which are each given as a size and a priority.
fn share_bevels(bevels: [(F64, Int)], lengths: [Distance]) -> List<Report> {
  share(bevels.map(((asked, priority)) => Request { asked, priority, shape: :bevel }), lengths)
}

fn received(bevels: [(F64, Int)], lengths: [Distance]) -> List<F64> {
  share_bevels(bevels, lengths).map(report => report.received.round_to(12))
}

test "equals shrink by the same fraction, and both name the edge" {
  reports = share_bevels([(8.0, 0), (12.0, 0), (1.0, 0)], [10.0, 99.0, 99.0])
  expect reports.map(report => report.received) == [4.0, 6.0, 1.0]
  expect reports.map(report => report.limit?.edge else -1) == [0, 0, -1]
}

test "a lower priority gets what's left, and gives up all of it before a higher one shrinks" {
  (low, high) = each((0, 1), (Int.min_value(), Int.max_value()))
  expect received([(8.0, low), (7.0, high)], [10.0, 99.0]) == [3.0, 7.0]
  expect received([(8.0, high), (7.0, low)], [10.0, 99.0]) == [8.0, 2.0]
  expect received([(8.0, low), (12.0, high)], [10.0, 99.0]) == [0.0, 10.0]
}

test "what a corner can't use goes to its neighbor" {
  // The second corner is held to 1 by the edge before it, so the third isn't held to half of 10.
  bevels = [(8.0, 0), (8.0, 0), (8.0, 0), (0.0, 0)]
  expect received(bevels, [2.0, 10.0, 99.0, 99.0]) == [1.0, 1.0, 8.0, 0.0]

  // The same goes for one that's held back by a higher priority.
  expect received([(9.0, 1), (8.0, 0), (20.0, 0)], [10.0, 10.0, 99.0]) == [9.0, 1.0, 9.0]
}

test "freed room passes along a chain, wherever in the ring the chain starts" {
  shift = each(0..6)
  lengths: List<Distance> = [2.0, 4.0, 7.0, 9.0, 11.0, 99.0]
  sizes = received(List.filled(6, (50.0, 0)), lengths[shift..] + lengths[..shift])
  expected = [1.0, 1.0, 3.0, 4.0, 5.0, 6.0]
  expect sizes == expected[shift..] + expected[..shift]
}

test "a lower priority isn't given the float error that a higher one leaves" {
  reports = share_bevels([(0.3, 1), (5.0, 0)], [0.1 + 0.2, 99.0])
  expect reports[1].received == 0.0 and reports[1].limit == Limit { edge: 0, reason: :too_short }
}

test "a request that's too small to divide still gets the room that its neighbor can't use" {
  // The middle bevel is held to 1 by the edge after it, so the edge before it has 9 to spare.
  reports = share_bevels([(1e-300, 0), (1e60, 0), (0.0, 0)], [10.0, 1.0, 99.0])
  expect reports.map(report => report.received) == [1e-300, 1.0, 0.0]
  expect reports.map(report => report.limit?.edge else -1) == [-1, 1, -1]
}
