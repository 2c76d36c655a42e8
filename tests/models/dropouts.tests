// A slow model of which roundings a smallest radius leaves sharp. It only uses answers that have no
// smallest radius.

import corners { Limit, Report }
import ../calls { Call }

// Returns the vertices in order.
pub fn sharp_roundings(call: Call) -> List<Int> {
  var sharp = List<Int>()
  for priority in [2, 1, 0] {
    sharp = after_comebacks(call, priority, after_dropouts(call, priority, sharp))
  }

  sharp.sorted()
}

// Shares the whole outline again for each rounding, or set of like ones, that it leaves sharp.
fn after_dropouts(call: Call, priority: Int, take sharp: List<Int>) -> List<Int> {
  loop {
    equals = call.without(sharp).reports
      .filter(it => call.is_too_small(it) and call.priority_of(it) == priority)
    first = equals.min_by(it => it.received / it.asked) else return sharp
    near = equals.filter(it => it.received / it.asked <= 1.0001 * first.received / first.asked)
    tied = equals.filter(
      it => near.has(it) or near.any(other => fills_a_side_with(call, it, other, sharp))
    )
    standings = tied.map(it => if call.is_hopeless(it, sharp) { 0.0 } else { it.asked })
    for index, report in tied {
      if standings[index] == standings.min() { sharp.push(report.vertex) }
    }
  }
}

// Says whether the other blames the side between the two, on which this one is too small as well.
fn fills_a_side_with(call: Call, own: Report, other: Report, sharp: [Int]) -> Bool {
  [-1, 1].any(way => {
    beyond = call.neighbor(own.vertex, -way)
    is_third_equal =
      beyond != other.vertex and call.outline.vertices[beyond].priority == call.priority_of(own)
    call.neighbor(own.vertex, way) == other.vertex
      and blames(call, other, -way)
      and (blames(call, own, way)
        or call.is_hopeless(own, sharp)
        or is_third_equal and call.is_too_small_without(own.vertex, sharp + [beyond]))
  })
}

fn blames(call: Call, report: Report, way: Int) -> Bool {
  call.side(report.vertex, way).any(edge => report.limit == Limit { edge, reason: :too_short })
}

// Rounds each sharp corner of this priority that fits after all, unless it loses to a neighbor.
fn after_comebacks(call: Call, priority: Int, take sharp: List<Int>) -> List<Int> {
  hopeful = sharp.filter(
    it => call.outline.vertices[it].priority == priority and not call.has_twin(it, sharp)
  )
  loop {
    fitting = hopeful.filter(it => sharp.has(it) and call.fits_at_no_cost(it, sharp))
    if fitting.is_empty() { return sharp }
    ranks = fitting.map(vertex => {
      is_crowded = fitting.any(it => crowds(call, it, vertex, sharp))
      (is_crowded, -call.outline.vertices[vertex].cut.size(), vertex)
    })

    var chosen = List<Int>()
    for (_, _, vertex) in ranks.sorted_by(rank => rank) {
      if not chosen.any(it => crowds(call, it, vertex, sharp) or crowds(call, vertex, it, sharp)) {
        chosen.push(vertex)
      }
    }

    sharp.retain(it => not chosen.has(it))
  }
}

fn crowds(call: Call, other: Int, vertex: Int, sharp: [Int]) -> Bool {
  call.is_too_small_without(vertex, sharp.filter(it => it != vertex and it != other))
}
