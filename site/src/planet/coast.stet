// A fragment's coast, as it broke and as it is today.
import random { Rng }
import ../sphere/vector { Vector }
import ./mosaic { Cell }
import ./warp { Noise, Warp }

const step = 0.008

// The sea takes at least the first of these shares of a cell's width, and up to the second in a
// bay.
const least_wear = 0.018
const deepest_bay = 0.18

// `neighbor` is the fragment that once lay on the other side.
pub data CoastPoint { ancient: Vector, worn: Vector, neighbor: Size? }

// Every fragment gets bays of its own, which is why the two sides of a seam no longer match.
pub fn wear(edit rng: Rng, cell: Cell, warp: Warp) -> List<CoastPoint> {
  bays = Noise(edit rng, 0.05, cell.width)
  border = cell.border(step)
  reaches = border.map(corner => (corner.at - cell.center).length())
  List.filled_by(border.size, i => {
    corner = border[i]
    loss = cell.width * (least_wear + deepest_bay * bays.at(corner.at).powi(3))
    kept = max((blunted(reaches, i) - loss) / reaches[i], 0.5)

    // Wearing straight toward the center keeps the coast from ever crossing itself.
    worn = cell.center.toward(corner.at, kept)
    CoastPoint { ancient: warp.place(corner.at), worn: warp.place(worn), neighbor: corner.neighbor }
  })
}

// A sharp cape is worn back to the average of the coast on each side of it.
fn blunted(reaches: [F64], at: Size) -> F64 {
  var sum = 0.0
  for offset in -8..=8 { sum += reaches[(at + offset).floor_mod(reaches.size)] }

  min(reaches[at], sum / 17.0)
}

// The coast with its lost land put back wherever it faces one of the `joined` fragments.
pub fn mended(coast: [CoastPoint], joined: [Size]) -> List<Vector> {
  var shares =
    coast.map(point => if joined.any(other => point.neighbor == other) { 1.0 } else { 0.0 })

  // The new land tapers off past the ends of a seam. Two laps carry that over the start of the
  // list.
  count = shares.size
  for i in 0..2 * count {
    shares[(i + 1) % count] = max(shares[(i + 1) % count], shares[i % count] - 0.1)
  }

  for i in reverse 0..2 * count {
    shares[i % count] = max(shares[i % count], shares[(i + 1) % count] - 0.1)
  }

  List.filled_by(count, i => coast[i].worn.toward(coast[i].ancient, shares[i]))
}
