// Invents a planet. The same recipe always gives the same one.
import random
import ../rules/seam { Seam }
import ../sphere/vector { Vector }
import ./coast { CoastPoint }
import ./mosaic
import ./names
import ./warp { Warp }

pub table Level | fragment_count: Size | title: Str {
  gentle        | 5                    | "Gentle"
  classic       | 8                    | "Classic"
  shattered     | 12                   | "Shattered"
}

pub type PlanetNumber = Int where 1 <= it <= 9999, "Choose a number from 1 to 9999."
pub data Recipe { number: PlanetNumber, level: Level }

// A fragment's places are all given as they lay in the ancient landmass.
pub data Fragment { name: Text, center: Vector, coast: List<CoastPoint> }

pub fn Fragment.worn_coast(self) -> List<Vector> { @coast.map(point => point.worn) }

pub data Planet {
  recipe: Recipe,
  landmass_name: Text,
  fragments: List<Fragment>,
  seams: List<Seam>,
}

pub fn Planet.new(recipe: Recipe) -> Planet {
  var rng = random.stream(recipe.number, Int(recipe.level))
  cells = mosaic.cells(edit rng, recipe.level.fragment_count)
  edges = mosaic.shared_edges(cells)
  warp = Warp(edit rng)
  titles = names.for_fragments(edit rng, cells.size)
  landmass_name = names.for_landmass(edit rng)
  fragments = List.filled_by(cells.size, i => Fragment {
    name: titles[i],
    center: warp.place(cells[i].center),
    coast: coast.wear(edit rng, cells[i], warp),
  })

  seams = edges.map(edge => Seam {
    first: edge.first,
    second: edge.second,
    middle: warp.place(edge.middle()),
  })

  Planet { recipe, landmass_name, fragments, seams }
}
