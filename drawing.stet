// Writes an outline as an SVG path.

import math { pi }
import ./edges { Edge }
import ./outlines { Outline }
import ./wedges { negligible_angle }

// SVG's y axis points down, so a positive sweep is clockwise.
pub fn svg_path(outline: Outline) -> Text {
  first = outline.vertices.first() else return ""
  var path = "M {first.x} {first.y}"
  for edge in outline.edges() { path.add(" {command(edge)} {edge.end.x} {edge.end.y}") }
  if outline.is_closed { path.add(" Z") }
  path
}

fn command(edge: Edge) -> Text {
  // A flatter arc than this looks the same as a line, and its radius could overflow in a viewer.
  if edge.sweep.abs() >= negligible_angle and edge.radius() is some(radius) {
    "A {radius} {radius} 0 {flag(edge.sweep.abs() > pi)} {flag(edge.sweep > 0.0)}"
  } else {
    "L"
  }
}

fn flag(is_set: Bool) -> Int {
  if is_set { 1 } else { 0 }
}
