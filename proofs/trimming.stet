// What stays true of the new outline's vertices while they're added and merged.

part of trimming

spec fn is_reported(outline: Outline, reports: [Report], point: Point) -> Bool {
  reports.size == outline.vertices.size and any index in 0..outline.edge_count() {
    end = next(index, reports.size)
    is_at_a_cut(point, outline.edge(index), reports[index].used_after, reports[end].used_before)
  }
}

spec fn are_tidy(vertices: [Vertex]) -> Bool {
  (every it in vertices { it.cut is :sharp and it.priority == 0 })
    and every index in 1..vertices.size {
      not coincide(vertices[index - 1].point(), vertices[index].point())
    }
}

proof fn has_no_short_edge(made: Outline) {
  spec size = made.vertices.size

  claim if are_tidy(made.vertices)
      and (not made.is_closed
        or size < 2
        or not coincide(made.vertices[size - 1].point(), made.vertices[0].point())) {
    every index in 0..made.edge_count() { not (made.edge(index).chord() < 1e-60) }
  }
}
