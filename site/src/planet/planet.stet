// Invents a planet. The same recipe always gives the same one.
import json { Json }
import random { Rng }
import ../rules/seam { Seam }
import ../sphere/vector { Vector }
import ./clue { Clue, Deposit }
import ./coast { CoastPoint }
import ./drift { Drift }
import ./mosaic { Cell }
import ./names
import ./overlap
import ./routes
import ./seam_line { SeamLine }
import ./terrain { Terrain }
import ./warp { Warp }
import ../sphere/rotation { Rotation }

pub table Level | fragment_count: Size | title: Str {
  gentle        | 5                    | "Gentle"
  classic       | 8                    | "Classic"
  shattered     | 12                   | "Shattered"
}

pub const planet_count = 9999

pub type PlanetNumber = Int where 1 <= it <= planet_count, "Choose a number from 1 to 9999."
pub data Recipe { number: PlanetNumber, level: Level }

Level is Json
Recipe is Json

// A fragment's places are all given as they lay in the ancient landmass.
pub data Fragment { name: Text, center: Vector, coast: List<CoastPoint>, terrain: Terrain }

pub fn Fragment.worn_coast(self) -> List<Vector> { @coast.map(point => point.worn) }

pub data Planet {
  recipe: Recipe,
  landmass_name: Text,
  fragments: List<Fragment>,
  seams: List<Seam>,
  drifts: List<Drift>,
  clues: List<Clue>,
  clues_on: List<List<Clue>>,  // For each fragment, just the parts that it has to draw.
  seam_lines_on: List<List<SeamLine>>,
}

// A few attempts would make an unfair puzzle, and are thrown away.
pub fn Planet.new(recipe: Recipe) -> Planet {
  var rng = random.stream(recipe.number, Int(recipe.level))
  loop {
    if attempt(edit rng, recipe) is some(planet) and planet.is_scattered() { return planet }
  }
}

fn attempt(edit rng: Rng, recipe: Recipe) -> Planet? {
  cells = mosaic.cells(edit rng, recipe.level.fragment_count)
  edges = mosaic.shared_edges(cells)
  warp = Warp(edit rng)
  fragments = break_up(edit rng, cells, warp)
  seams = edges.map(edge => Seam {
    first: edge.first,
    second: edge.second,
    middle: warp.place(edge.middle()),
  })

  var deposits = List<Deposit>()
  for route in try routes.plan(edit rng, cells, edges) {
    deposits.push(try clue.lay(edit rng, route, cells, warp, fragments))
  }

  drifts = try drift.plan(edit rng, fragments)
  clues = overlap.settle(deposits, fragments)
  clues_on = fragments.map(fragment => clues.filter_map(whole => whole.part_on(fragment)))
  seam_lines_on =
    List.filled_by(fragments.size, i => seam_line.on_coast(i, fragments[i].coast, clues_on[i]))
  Planet {
    recipe,
    landmass_name: names.for_landmass(edit rng),
    fragments,
    seams,
    drifts,
    seam_lines_on,
    clues_on,
    clues,
  }
}

fn break_up(edit rng: Rng, cells: [Cell], warp: Warp) -> List<Fragment> {
  titles = names.for_fragments(edit rng, cells.size)
  List.filled_by(cells.size, i => Fragment {
    name: titles[i],
    center: warp.place(cells[i].center),
    coast: coast.wear(edit rng, cells[i], warp),
    terrain: Terrain(edit rng, cells[i], warp),
  })
}

// Each fragment's pose, where `time` runs from 0 at the breakup to 1 today.
pub fn Planet.poses_at(self, time: F64) -> List<Rotation> {
  @drifts.map(journey => journey.pose(time))
}

fn Planet.is_scattered(self) -> Bool {
  today = @poses_at(1.0)
  not @seams.any(seam => seam.fits(today[seam.first], today[seam.second]))
}

pub fn Planet.shores_at(self, time: F64) -> List<List<Vector>> {
  @fragments.map(fragment => fragment.coast.map(point => point.ancient.toward(point.worn, time)))
}

pub fn Planet.centers_at(self, time: F64) -> List<Vector> {
  List.filled_by(@fragments.size, i => @drifts[i].pose(time).apply(@fragments[i].center))
}
