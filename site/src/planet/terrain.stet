// Scenery that has formed since the breakup, and so says nothing about how the fragments fit.
import random { Rng }
import ../sphere/vector { Vector }
import ./mosaic { Cell }
import ./plane { Point, uniform }
import ./warp { Noise, Warp }

// `uplands` has contours from the lowest to the highest. A river runs on to the ancient coast, so
// it has to be clipped to the present one.
pub data Terrain { uplands: List<List<Vector>>, rivers: List<List<Vector>> }

pub fn Terrain.new(edit rng: Rng, cell: Cell, warp: Warp) -> Terrain {
  border = cell.border(0.025).map(corner => corner.at)
  relief = Noise(edit rng, 0.08, 0.6)
  uplands = [0.8, 0.58, 0.34].map(share => {
    border.map(edge => warp.place(contour(cell.center, edge, share, relief)))
  })

  rivers = List.filled_by(4, i => {
    mouth = border[(i * border.size + rng.below(border.size / 2)) / 4]
    source = cell.center.toward(mouth, uniform(edit rng, 0.3, 0.55))
    meander(source, mouth, Noise(edit rng, 0.04, 0.2)).map(point => warp.place(point))
  })

  Terrain { uplands, rivers }
}

fn contour(center: Point, edge: Point, share: F64, relief: Noise) -> Point {
  center.toward(edge, share * (0.72 + 0.4 * relief.at(center.toward(edge, share))))
}

fn meander(source: Point, mouth: Point, bends: Noise) -> List<Point> {
  sideways = (mouth - source).unit().turned_left()
  plane.steps(source, mouth, 0.008)
      .map(point => point + sideways * (0.022 * (bends.at(point) - 0.5)))
    + [mouth]
}
