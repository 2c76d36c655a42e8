// Why a workable edge's numbers are finite. The limits are loose, since that's all they have to
// show.

part of edges

proof fn chord_is_finite(edge: Edge) {
  require is_workable(edge)

  claim 1e-60 <= edge.chord() <= 1e61
  claim (edge.end.x - edge.start.x).abs() <= 2e60 and (edge.end.y - edge.start.y).abs() <= 2e60

  (x, y) = (edge.end.x - edge.start.x, edge.end.y - edge.start.y)
  bounds.difference_within(edge.end.x, edge.start.x, 1e60)
  bounds.difference_within(edge.end.y, edge.start.y, 1e60)
  bounds.product_within(x, x, 2e60, 2e60)
  bounds.product_within(y, y, 2e60, 2e60)
  bounds.sum_within(x * x, y * y, 1e121)
}

proof fn length_is_finite(edge: Edge, ratio: F64) {
  require is_workable(edge), 1e-17 <= ratio <= 1.0

  claim 0.0 < edge.chord() / ratio <= 1e79

  chord_is_finite(edge)
  bounds.quotient_within(edge.chord(), ratio, 1e61, 1e-17)
}

proof fn curvature_is_finite(edge: Edge, half_sine: F64) {
  require is_workable(edge), half_sine.abs() <= 1.0

  claim (2.0 * half_sine / edge.chord()).abs() <= 3e60

  chord_is_finite(edge)
  bounds.quotient_within(2.0 * half_sine, edge.chord(), 2.0, 1e-60)
}

proof fn end_is_half_a_sweep_round(sweep: F64, distance: F64, length: F64) {
  require sweep.abs() < tau, 0.0 < length <= 1e79, distance == 0.0 or distance == length

  claim (sweep * (distance / length - 0.5)).abs() <= tau

  prove distance / length == 0.0 or distance / length == 1.0
}

proof fn turned_chord_is_finite(edge: Edge, sin: F64, cos: F64) {
  require is_workable(edge), sin.abs() <= 1.0, cos.abs() <= 1.0

  spec along = (edge.end - edge.start) / edge.chord()

  claim (along.x * cos - along.y * sin).abs() <= 1e121
  claim (along.x * sin + along.y * cos).abs() <= 1e121

  chord_is_finite(edge)
  bounds.quotient_within(edge.end.x - edge.start.x, edge.chord(), 2e60, 1e-60)
  bounds.quotient_within(edge.end.y - edge.start.y, edge.chord(), 2e60, 1e-60)
  bounds.product_within(along.x, cos, 3e120, 1.0)
  bounds.product_within(along.y, sin, 3e120, 1.0)
  bounds.product_within(along.x, sin, 3e120, 1.0)
  bounds.product_within(along.y, cos, 3e120, 1.0)
  bounds.difference_within(along.x * cos, along.y * sin, 3e120)
  bounds.sum_within(along.x * sin, along.y * cos, 3e120)
}
