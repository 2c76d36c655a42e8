import ./outlines { Vertex }

fn chord_path(sweep: F64) -> Text {
  svg_path(Outline.open([Vertex { x: 0.0, y: 0.0, sweep }, Vertex { x: 2.0, y: 0.0 }]))
}

test "a closed outline is drawn back to its start" {
  half_disc = Outline.closed([Vertex { x: -1.5, y: 0.0 }, Vertex { x: 1.5, y: 0.0, sweep: pi }])
  expect svg_path(half_disc) == "M -1.5 0 L 1.5 0 A 1.5 1.5 0 0 1 -1.5 0 Z"
}

test "an arc's flags say how far it turns, and which way" {
  expect chord_path(-1.0).ends_with(" 0 0 0 2 0")
  expect chord_path(4.0).ends_with(" 0 1 1 2 0")
  expect chord_path(-4.0).ends_with(" 0 1 0 2 0")
  expect chord_path(1e-300) == "M 0 0 L 2 0"
}

expect svg_path(Outline.closed([])) == ""
