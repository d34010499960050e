// Chooses which seams each piece of evidence crosses.
import random { Rng }
import ./evidence { Evidence }
import ./mosaic { Cell, Edge }
import ./plane { Point }

const most_crossings = 3

// A crossing leads from the cell `from` to the cell `to`, through the middle of their edge.
pub data Crossing { from: Size, to: Size, at: Point, heading: Point }
pub data Route { evidence: Evidence, crossings: List<Crossing> }

// `unmarked` has the edges that nothing crosses yet, and `region_of` tells apart the sets of cells
// that the evidence so far ties together.
type Survey { cells: [Cell], unmarked: List<Edge>, region_of: List<Size> }

// Belts come first, since they need room. Fossil beds then tie together whatever they left apart.
// Returns none if the evidence can't tie every cell to the rest, or leaves no seam for fossils.
pub fn plan(edit rng: Rng, cells: [Cell], edges: [Edge]) -> List<Route>? {
  var survey = Survey {
    cells,
    unmarked: edges.filter(edge => edge.length() > cells[edge.first].width * 0.4),
    region_of: List.filled_by(cells.size, cell => cell),
  }

  rng.shuffle(edit survey.unmarked)
  belts = Evidence.all.filter(evidence => evidence.kind != :fossil)
  var fossils = Evidence.all.filter(evidence => evidence.kind == :fossil)
  rng.shuffle(edit fossils)

  var routes = List<Route>()
  for evidence in belts[..cells.size / 2] + fossils {
    var crossings: List<Crossing> = [survey.begin() else break]
    while evidence.kind != :fossil
        and crossings.size < most_crossings
        and survey.has_seams_to_spare() {
      crossings.push(survey.go_on(crossings[crossings.size - 1]) else break)
    }

    routes.push(Route { evidence, crossings })
  }

  is_tied = survey.region_of.all(region => region == survey.region_of[0])
  if is_tied and routes.any(route => route.evidence.kind == :fossil) { routes } else { none }
}

fn Survey.has_seams_to_spare(self) -> Bool { @unmarked.size * 4 > @cells.size * 3 }

fn Survey.begin(edit self) -> Crossing? {
  bridge = @unmarked.first_where(edge => @region_of[edge.first] != @region_of[edge.second])
  edge = bridge else try @unmarked.first()
  @cross(edge, edge.first)
}

// Leaves the cell by an edge that lies more or less straight ahead.
fn Survey.go_on(edit self, last: Crossing) -> Crossing? {
  edge = try @unmarked.first_where(edge => {
    (edge.first == last.to or edge.second == last.to)
      and (edge.middle() - last.at).unit().dot(last.heading) > 0.72
  })

  @cross(edge, last.to)
}

fn Survey.cross(edit self, edge: Edge, from: Size) -> Crossing {
  to = if from == edge.first { edge.second } else { edge.first }
  @unmarked.retain(other => other != edge)
  (absorbed, kept) = (@region_of[to], @region_of[from])
  @region_of = @region_of.map(region => if region == absorbed { kept } else { region })
  Crossing {
    from,
    to,
    at: edge.middle(),
    heading: (@cells[to].center - @cells[from].center).unit(),
  }
}
