// Why the rules that `share` keeps for a ring hold for an outline's corners, one edge at a time.

part of along_edges

// What soften's claims need to know about an edge that's blamed. There's a request and a report for
// every vertex.
spec fn is_settled(outline: Outline, requests: [Request], ring: [Report], edge: Int) -> Bool {
  require requests.size == outline.vertices.size, ring.size == outline.vertices.size
  require 0 <= edge < outline.edge_count()

  (far, length) = (next(edge, ring.size), outline.edge(edge).length())
  start = End { request: requests[edge], report: ring[edge] }
  end = End { request: requests[far], report: ring[far] }
  ring[edge].vertex == edge
    and ring[far].vertex == far
    and lower_priority_gives_way(outline, edge, ring[edge], ring[far])
    and is_justified_alone(edge, length, :after, start, requests[far].asked)
    and is_justified_alone(edge, length, :before, end, requests[edge].asked)
}

// A corner that has the edge to itself only blames it if the next size up needs more than all of
// it.
spec fn is_justified_alone(edge: Int, length: F64, arm: Arm, own: End, other_asked: F64) -> Bool {
  report = own.report else return true
  if other_asked == 0.0 and report.limit == Limit { edge, reason: :too_short } {
    not (0.0 <= own.request.usage(arm, next_up(report.received)) <= length)
  }
}

spec fn is_idle_if_unasked(request: Request, report: Report) -> Bool {
  if request.asked == 0.0 {
    request.shape is :untouched
      and report.limit is none
      and identical(report.used_before, 0.0)
      and identical(report.used_after, 0.0)
  }
}

proof fn unasked_is_idle(
  request: Request,
  report: Report,
  vertex: Int,
  count: Int,
  smallest: SmallestRadius,
) {
  require dropouts.is_kept_or_sharp(report, request, vertex, count, smallest)
  require if request.asked == 0.0 { request.shape is :untouched }

  claim is_idle_if_unasked(request, report)
}

proof fn corner_follows_its_wedge(
  outline: Outline,
  vertex: Int,
  tolerance: Tolerance,
  report: Report,
  smallest: SmallestRadius,
) {
  require outlines.is_valid(outline), outline.is_corner(vertex)

  spec request = Request.at(outline, vertex, tolerance)
  spec cut = outline.vertices[vertex].cut
  spec wedge = wedge_at(outline, vertex, tolerance)

  require dropouts.is_kept_or_sharp(report, request, vertex, outline.vertices.size, smallest)
  require smallest.radius > 0.0
    or offers.answers(report, request, vertex, previous(vertex, outline.vertices.size), vertex)

  claim uses_what_it_needs(cut, wedge, report)
    and suits_its_wedge(outline, cut, wedge, report, smallest)
}

// `ring` has a report for every vertex, and `corners` leaves out the ends of an open outline.
proof fn edge_has_room(
  outline: Outline,
  lengths: [Distance],
  ring: [Report],
  corners: [Report],
  edge: Int,
) {
  spec count = outline.vertices.size

  require lengths.size == count, ring.size == count, 0 <= edge < outline.edge_count()

  spec far = next(edge, count)
  spec beside = reports_beside(outline, corners, edge)

  require ring[edge].used_after + ring[far].used_before <= lengths[edge]
  require identical(beside.0?.used_after else 0.0, ring[edge].used_after)
  require identical(beside.1?.used_before else 0.0, ring[far].used_before)

  claim (beside.0?.used_after else 0.0) + (beside.1?.used_before else 0.0) <= lengths[edge]
}

proof fn edge_is_settled(outline: Outline, requests: [Request], ring: [Report], edge: Int) {
  require requests.size == outline.vertices.size, ring.size == outline.vertices.size
  require 0 <= edge < outline.edge_count()

  spec far = next(edge, ring.size)
  spec length = outline.edge(edge).length()
  spec start = End { request: requests[edge], report: ring[edge] }
  spec end = End { request: requests[far], report: ring[far] }

  require length.is_finite(), sharing.is_shared(edge, length, start, end)
  require ring[edge].vertex == edge, requests[edge].priority == outline.vertices[edge].priority
  require ring[far].vertex == far, requests[far].priority == outline.vertices[far].priority
  require is_idle_if_unasked(requests[edge], ring[edge])
  require is_idle_if_unasked(requests[far], ring[far])

  // Only a grown rounding can stop at a jump, and leave room for a lower priority.
  require requests[edge].shape is not :round(:grown(_))
  require requests[far].shape is not :round(:grown(_))

  claim is_settled(outline, requests, ring, edge)
}

proof fn corner_fills_its_edge(
  outline: Outline,
  vertex: Int,
  tolerance: Tolerance,
  report: Report,
) {
  require outlines.is_valid(outline), outline.is_corner(vertex)

  spec own = End { request: Request.at(outline, vertex, tolerance), report }
  spec before = previous(vertex, outline.vertices.size)
  spec after = next(vertex, outline.vertices.size)
  spec asked_before = outline.vertices[before].cut.size()
  spec asked_after = outline.vertices[after].cut.size()

  require offers.answers(report, own.request, vertex, before, vertex)
  require is_justified_alone(before, outline.edge(before).length(), :before, own, asked_before)
  require is_justified_alone(vertex, outline.edge(vertex).length(), :after, own, asked_after)

  claim fills_an_unshared_edge(outline, tolerance, report)
}
