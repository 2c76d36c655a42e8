// Prints an SVG picture of a few softened outlines, and logs each corner that had to shrink.

import corners { Outline, Report, Vertex, soften, svg_path }
import markup
import math { pi }

// Each outline fits in a square from 0 to 100.
data Sample { title: Text, outline: Outline }

const columns = 4
const cell = 140

fn samples() -> List<Sample> {
  [
    Sample { title: "Room for all", outline: star().with_every_corner(:round(3.0)) },
    Sample { title: "Too much to ask", outline: star().with_every_corner(:round(100.0)) },
    Sample { title: "In proportion", outline: tab(0) },
    Sample { title: "Left goes first", outline: tab(1) },
    Sample { title: "Lines and arcs", outline: keyhole().with_every_corner(:round(7.0)) },
    Sample { title: "Bevels", outline: keyhole().with_every_corner(:bevel(9.0)) },
    Sample { title: "Cusps", outline: sparkle().with_every_corner(:round(2.0)) },
    Sample { title: "An open route", outline: route().with_every_corner(:round(20.0)) },
  ]
}

fn star() -> Outline {
  Outline.closed(List.filled_by(10, index => {
    (angle, reach) = (F64(index) * pi / 5.0, if index % 2 == 0 { 52.0 } else { 24.0 })
    Vertex { x: 50.0 + reach * angle.sin(), y: 54.0 - reach * angle.cos() }
  }))
}

// The two top corners ask for 90 of an edge that's 60 long.
fn tab(left_priority: Int) -> Outline {
  Outline.closed([
    Vertex { x: 20.0, y: 0.0, cut: :round(50.0), priority: left_priority },
    Vertex { x: 80.0, y: 0.0, cut: :round(40.0) },
    Vertex { x: 80.0, y: 100.0 },
    Vertex { x: 20.0, y: 100.0 },
  ])
}

fn keyhole() -> Outline {
  Outline.closed([
    Vertex { x: 37.0, y: 52.0, sweep: 1.69 * pi },
    Vertex { x: 63.0, y: 52.0 },
    Vertex { x: 80.0, y: 100.0 },
    Vertex { x: 20.0, y: 100.0 },
  ])
}

fn sparkle() -> Outline {
  tips = [(50.0, 0.0), (100.0, 50.0), (50.0, 100.0), (0.0, 50.0)]
  Outline.closed(tips.map(((x, y)) => Vertex { x, y, sweep: -pi / 2.0 }))
}

fn route() -> Outline {
  stops = [(0.0, 100.0), (0.0, 10.0), (60.0, 10.0), (60.0, 35.0), (30.0, 80.0), (100.0, 80.0)]
  Outline.open(stops.map(((x, y)) => Vertex { x, y }))
}

fn log_reductions(title: Str, reports: [Report]) {
  for report in reports {
    limit = report.limit else continue
    (corner, got) = (report.vertex, report.received.round_to(2))
    Log.line("{title}: corner {corner} got {got} of {report.asked}, because of edge {limit.edge}")
  }
}

fn figure(index: Int, sample: Sample, softened: Outline) -> Html {
  (x, y) = (20 + index % columns * cell, 15 + index / columns * cell)
  fill = if softened.is_closed { "#d7e8f7" } else { "none" }
  """
    <g transform="translate({x} {y})">
      <path d="{svg_path(sample.outline)}" fill="none" stroke="#999" stroke-width="0.5"/>
      <path d="{svg_path(softened)}" fill="{fill}" stroke="#17558c" stroke-width="1.5"/>
      <text x="50" y="117" text-anchor="middle" font-size="10">{sample.title}</text>
    </g>
    """
}

fn main() {
  var figures = List<Html>()
  for index, sample in samples() {
    softened = soften(sample.outline)
    log_reductions(sample.title, softened.reports)
    figures.push(figure(index, sample, softened.outline))
  }

  (width, height) = (columns * cell, figures.size.ceil_div(columns) * cell + 5)
  picture: Html = """
    <svg xmlns="http://www.w3.org/2000/svg" viewBox="0 0 {width} {height}" font-family="sans-serif">
      <rect width="{width}" height="{height}" fill="white"/>{figures}
    </svg>
    """

  Console.print(picture.text())
}
