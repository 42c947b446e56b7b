// Runs each kind of tip across a small carving, and prints the three paths as an SVG picture.

import markup
import tipdrop { Feature, Model, Position, Sample, Sampling, Tip, Triangle }
import vectors { vec2, vec3 }

// The carving's cross-section, as (x, z): a ramp, a block, a groove, a thin fin and a low roof.
const outline: List<(F64, F64)> = [
  (0.0, 0.0),
  (8.0, 0.0),
  (20.0, 8.0),
  (28.0, 8.0),
  (28.0, 2.0),
  (38.0, 2.0),
  (41.0, -3.0),
  (44.0, 2.0),
  (54.0, 2.0),
  (54.1, 9.0),
  (54.2, 2.0),
  (62.0, 2.0),
  (71.0, 5.0),
  (80.0, 0.0),
]

// Stretches the outline from y = -10 to y = 10.
fn carving() -> Model {
  var triangles = List<Triangle>()
  for index in 1..outline.size {
    ((x0, z0), (x1, z1)) = (outline[index - 1], outline[index])
    (a, c) = (vec3(x0, -10.0, z0), vec3(x1, 10.0, z1))
    triangles.push(Triangle { a, b: vec3(x1, -10.0, z1), c })
    triangles.push(Triangle { a, b: c, c: vec3(x0, 10.0, z0) })
  }

  Model.new(triangles)
}

fn picture() -> Html {
  model = carving()
  path: List<Position> = [vec2(-6.0, 0.0), vec2(86.0, 0.0)]
  sampling = Sampling { step: 2.0, max_change: 0.4, min_step: 0.01 }

  // Each tip comes with its outline, as an SVG path from its lowest point.
  tips = [
    ("Flat", Tip.flat(2.5), "h2.5 v6 h-5 v-6 z"),
    ("Round", Tip.round(2.5), "a2.5 2.5 0 0 1 2.5 2.5 v3.5 h-5 v-3.5 a2.5 2.5 0 0 1 2.5 -2.5"),
    ("Cone of 90°", Tip.cone(2.5, 90.0), "l2.5 2.5 v3.5 h-5 v-3.5 z"),
  ]

  var panels = List<Html>()
  for row, (name, tip, shape) in tips {
    samples = model.trace(tip, path, sampling)
    resting = model.drop(tip, vec2(29.8, 0.0)) else panic("the carving is beneath that")
    panels.push("""
      <g transform="translate(0 {row * 22})">
        <text x="-6" y="-13" font-size="1.8">{name}: {samples.size} samples</text>
        <g transform="scale(1 -1)">
          <polygon points="0,-4 {outline_points()} 80,-4" fill="#e5d5b8"/>
          <path d="M29.8 {resting.height} {shape}" fill="#aab4be"/>
          {samples.map(dot)}
        </g>
      </g>
      """)
  }

  """
    <svg xmlns="http://www.w3.org/2000/svg" viewBox="-8 -17 96 70" font-family="sans-serif">
      {panels}
      <text x="-6" y="51.5" font-size="1.5">Each dot is the tip's lowest point. Blue rests on a face, orange on an edge, and gray is a miss.</text>
    </svg>
    """
}

fn outline_points() -> Text { outline.map(((x, z)) => "{x},{z}").join(" ") }

fn dot(sample: Sample) -> Html {
  (z, fill) = match sample.contact {
    some(contact) => (contact.height, color(contact.feature))
    none => (-4.0, "gray")
  }

  "<circle cx='{sample.position.x.to_fixed(3)}' cy='{z.to_fixed(3)}' r='0.22' fill='{fill}'/>"
}

table color(feature: Feature) -> Str {
  :face      => "steelblue"
  :edge(_)   => "darkorange"
  :corner(_) => "crimson"
}

fn main() { Console.print(picture().text()) }
