// Shares a ring of edges as `sharing` does, but a rounding that would be too small drops out. It
// stays sharp, and the ring is shared as if it had asked for nothing.

import ./edges { Distance }
import ./offers { Limit, Report }
import ./rehearsals { rehearse }
import ./requests { Request }
import ./sharing
import ./smallest { SmallestRadius }

// Edge i runs from corner i to the next. Returns a report for each corner, in the same order.
pub fn share(requests: [Request], lengths: [Distance], smallest: SmallestRadius) -> List<Report> {
  require lengths.size == requests.size

  if smallest.radius == 0.0 { return sharing.share(requests, lengths) }

  // For each corner that has dropped out, this is what held it back.
  var limits = List<Limit?>.filled(requests.size, none)
  loop {
    limits = rehearse(requests, lengths, smallest, limits)
    var reports = sharing.share(remaining(requests, limits), lengths), is_settled = true
    for vertex in 0..requests.size {
      if limits[vertex] is some(limit) {
        reports[vertex] = Report { ..reports[vertex], received: 0.0, limit }
      } else if smallest.rules_out(requests[vertex], reports[vertex]) {
        // This is rare. In the rehearsal, it was served just before a neighbor was given more room.
        limits[vertex] = reports[vertex].limit
        is_settled = false
      }
    }

    if is_settled { return reports }
  }
}

fn remaining(requests: [Request], limits: [Limit?]) -> List<Request> {
  require limits.size == requests.size

  List.filled_by(requests.size, vertex => {
    request = requests[vertex]
    if limits[vertex] is none { request } else { Request { ..request, shape: :untouched } }
  })
}
