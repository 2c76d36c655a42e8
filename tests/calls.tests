// A call of `soften` with a smallest radius, and what the rules ask about it. The yardstick is the
// answer without one, which the other tests in this folder check against their own models.

import corners { Outline, Report, SmallestRadius, Softened, Tolerance, soften }
import ./textbook { side_edges }

pub data Call { outline: Outline, tolerance: Tolerance, past_smooth_joints: Bool, smallest: F64 }

pub fn Call.softened(self) -> Softened {
  soften(@outline, @tolerance, @past_smooth_joints, SmallestRadius(@smallest)) catch _ {
    panic("the samples are valid")
  }
}

// Returns the answer without a smallest radius, if these vertices ask for nothing.
pub fn Call.without(self, vertices: [Int]) -> Softened {
  var plain = Call { ..self, smallest: 0.0 }
  for vertex in vertices { plain.outline.vertices[vertex].cut = :sharp }
  plain.softened()
}

pub fn Call.is_too_small(self, report: Report) -> Bool {
  @outline.vertices[report.vertex].cut is :round(_)
    and report.received < report.asked
    and report.received < 0.999999 * min(@smallest, report.asked)
}

pub fn Call.is_too_small_without(self, vertex: Int, idle: [Int]) -> Bool {
  @without(idle).reports.any(it => it.vertex == vertex and @is_too_small(it))
}

pub fn Call.left_sharp(self) -> List<Int> {
  @softened().reports.filter(it => @is_too_small(it)).map(it => it.vertex)
}

pub fn Call.priority_of(self, report: Report) -> Int { @outline.vertices[report.vertex].priority }

// Says whether a rounding would be too small even if its equals asked for nothing.
pub fn Call.is_hopeless(self, report: Report, sharp: [Int]) -> Bool {
  equals = @without([]).reports
    .filter(it => it.vertex != report.vertex and @priority_of(it) == @priority_of(report))
  @is_too_small_without(report.vertex, sharp + equals.map(it => it.vertex))
}

pub fn Call.fits_at_no_cost(self, vertex: Int, sharp: [Int]) -> Bool {
  (before, after) = (@without(sharp).reports, @without(sharp.filter(it => it != vertex)).reports)
  for index, report in after {
    if report.vertex == vertex and @is_too_small(report) { return false }
    has_lost = report.received < before[index].received * (1.0 - 1e-9)
    if has_lost and @priority_of(report) >= @outline.vertices[vertex].priority { return false }
  }

  true
}

// Twins are sharp equals that asked for the same, and are each large enough alone but not together.
pub fn Call.has_twin(self, vertex: Int, sharp: [Int]) -> Bool {
  own = @outline.vertices[vertex]
  equals = @without([]).reports.filter(it => @priority_of(it) == own.priority).map(it => it.vertex)
  [-1, 1].map(way => @neighbor(vertex, way)).any(twin => {
    others = (sharp + equals).filter(it => it != vertex and it != twin)
    sharp.has(twin)
      and equals.has(twin)
      and @outline.vertices[twin].cut == own.cut
      and [(vertex, twin), (twin, vertex)].all(((one, other)) => {
        @is_too_small_without(one, others) and not @is_too_small_without(one, others + [other])
      })
  })
}

// Returns the vertex at the far end of a corner's side.
pub fn Call.neighbor(self, vertex: Int, way: Int) -> Int {
  (vertex + way * @side(vertex, way).size).floor_mod(@outline.vertices.size)
}

pub fn Call.side(self, vertex: Int, way: Int) -> List<Int> {
  edges = side_edges(@outline, vertex, way, @tolerance)
  if @past_smooth_joints { edges } else { [edges[0]] }
}
