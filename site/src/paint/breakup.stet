// What the film draws on the ocean floor, under the land.
import browser
import ../planet/planet { Planet }
import ../sphere/lens { Lens }
import ../sphere/vector { Vector }
import ./paths { Pen, stroke }

const rifts_cool_at = 0.2

// The fresh edges glow, and show through as the cracks open.
pub fn rifts(pen: Pen, lens: Lens, planet: Planet, time: F64) {
  heat = min(time * 200.0, 1.0 - time / rifts_cool_at)
  if heat <= 0.0 { return }

  // At the map's smaller scale, the coast's line would hide the glow too soon.
  width = lens.radius * heat * (if lens.projection == :map { 2.0 } else { 1.0 })
  for i, pose in planet.poses_at(time) {
    var edges: List<List<Vector>> = [[]]
    for point in planet.fragments[i].coast {
      if point.neighbor is none {
        edges.push([])
      } else {
        edges[edges.size - 1].push(point.ancient)
      }
    }

    path = paths.long_lines(lens.carrying(pose), edges)
    stroke(pen, path, "#d9491f", width * 0.07)
    stroke(pen, path, "#ffb432", width * 0.03)
  }
}

// The way that each fragment has come.
pub fn tracks(pen: Pen, lens: Lens, planet: Planet, time: F64) {
  steps = List.filled_by(61, step => planet.centers_at(time * F64(step) / 60.0))
  lines = List.filled_by(planet.fragments.size, i => steps.map(centers => centers[i]))
  stroke(pen, paths.long_lines(lens, lines), "rgb(255 244 214 / 0.6)", 2.0, dashes: [2.0, 6.0])
}
