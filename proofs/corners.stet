// Why the rules that `share` keeps for a ring hold for an outline's corners, one edge at a time.

part of corners

spec fn fit_on(length: F64, beside: (Report?, Report?)) -> Bool {
  (beside.0?.used_after else 0.0) + (beside.1?.used_before else 0.0) <= length
}

// What soften's claims need to know about an edge that's blamed, given the requests and reports at
// its ends.
spec fn is_settled(
  edge: Int,
  length: F64,
  first: Request,
  second: Request,
  beside: (Report?, Report?),
) -> Bool {
  (start, end) =
    (End { request: first, report: beside.0 }, End { request: second, report: beside.1 })
  is_justified_alone(edge, length, :after, start, second)
    and is_justified_alone(edge, length, :before, end, first)
    and if start.report is not none and end.report is not none {
      sharing.is_shared(edge, length, start, end)
    }
}

// A corner that has the edge to itself only blames it if the next size up needs more than all of
// it.
spec fn is_justified_alone(edge: Int, length: F64, arm: Arm, own: End, other: Request) -> Bool {
  report = own.report else return true
  if other.asked == 0.0 and report.limit == Limit { edge, reason: :too_short } {
    not (0.0 <= own.request.usage(arm, next_up(report.received)) <= length)
  }
}

spec fn is_idle_if_unasked(request: Request, report: Report) -> Bool {
  if request.asked == 0.0 {
    request.shape is :untouched
      and report.limit is none
      and identical(report.used_before, 0.0)
      and identical(report.used_after, 0.0)
  }
}

proof fn unasked_is_idle(
  request: Request,
  report: Report,
  vertex: Int,
  count: Int,
  smallest: SmallestRadius,
) {
  require dropouts.is_kept_or_sharp(report, request, vertex, count, smallest)
  require if request.asked == 0.0 { request.shape is :untouched }

  claim is_idle_if_unasked(request, report)
}

proof fn corner_follows_its_wedge(
  outline: Outline,
  vertex: Int,
  tolerance: Tolerance,
  report: Report,
  smallest: SmallestRadius,
) {
  require outlines.is_valid(outline), outline.is_corner(vertex)

  spec request = Request.at(outline, vertex, tolerance)
  spec cut = outline.vertices[vertex].cut
  spec wedge = wedge_at(outline, vertex, tolerance)

  require dropouts.is_kept_or_sharp(report, request, vertex, outline.vertices.size, smallest)
  require smallest.radius > 0.0
    or offers.answers(report, request, vertex, previous(vertex, outline.vertices.size), vertex)

  claim uses_what_it_needs(cut, wedge, report)
    and suits_its_wedge(outline, cut, wedge, report, smallest)
}

// `ring` has a report for every vertex, and `corners` leaves out the ends of an open outline.
proof fn edge_has_room(
  outline: Outline,
  lengths: [Distance],
  ring: [Report],
  corners: [Report],
  edge: Int,
) {
  spec count = outline.vertices.size

  require lengths.size == count, ring.size == count, 0 <= edge < outline.edge_count()

  spec far = next(edge, count)
  spec beside = reports_beside(outline, corners, edge)

  require ring[edge].used_after + ring[far].used_before <= lengths[edge]
  require identical(beside.0?.used_after else 0.0, ring[edge].used_after)
  require identical(beside.1?.used_before else 0.0, ring[far].used_before)

  claim fit_on(lengths[edge], beside)
}

proof fn edge_is_settled(
  outline: Outline,
  requests: [Request],
  lengths: [Distance],
  ring: [Report],
  corners: [Report],
  edge: Int,
) {
  spec count = outline.vertices.size

  require requests.size == count, lengths.size == count, ring.size == count
  require 0 <= edge < outline.edge_count(), lengths[edge].is_finite()

  spec far = next(edge, count)
  spec start = End { request: requests[edge], report: ring[edge] }
  spec end = End { request: requests[far], report: ring[far] }
  spec beside = reports_beside(outline, corners, edge)

  require sharing.is_shared(edge, lengths[edge], start, end)
  require is_idle_if_unasked(requests[edge], ring[edge]),
    is_idle_if_unasked(requests[far], ring[far])
  require identical(beside.0, if outline.is_corner(edge) { start.report } else { none })
  require identical(beside.1, if outline.is_corner(far) { end.report } else { none })
  require outline.is_corner(edge) or requests[edge].asked == 0.0
  require outline.is_corner(far) or requests[far].asked == 0.0

  claim is_settled(edge, lengths[edge], requests[edge], requests[far], beside)

  prove is_justified_alone(edge, lengths[edge], :after, start, requests[far])
  prove is_justified_alone(edge, lengths[edge], :before, end, requests[edge])
}

// Leaving out the ends of an open outline can only make a side's total smaller.
proof fn sides_are_settled(outline: Outline, ring: [Side], all: [Report], corners: [Report]) {
  spec first = first_corner(outline)

  require along_sides.are_within(ring, all, 0), corners.size + first <= all.size
  require every index, report in corners { identical(report, all[index + first]) }

  claim along_sides.are_within(ring, corners, first)
}
