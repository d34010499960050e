import ../planet/evidence { Evidence }
import ../sphere/outline { encloses }
import ../sphere/vector { Vector }
import ./game { Game }
import ./seam { Seam }

// Says that `fragment` belongs beside `neighbor`, and what shows it.
pub data Hint { fragment: Size, neighbor: Size, evidence: Evidence }

// The nearest join that the evidence supports, for the group that's chosen to move.
pub fn find(game: Game, selected: Size?) -> Hint? {
  claim if result is some(hint) and game.is_pinned(hint.fragment) {
    every fragment in 0..game.board.size() { game.is_pinned(fragment) }
  }

  mover = try choose_mover(game, selected)
  game.planet.seams.filter_map(seam => across(game, mover, seam)).min_by(hint => {
    (from, to) = hint.journey(game)
    from.angle_to(to)
  })
}

// The selected group or else the smallest. Pinned land is passed over, unless there's no other.
fn choose_mover(game: Game, selected: Size?) -> Size? {
  claim if result is some(mover) and game.is_pinned(mover) {
    every fragment in 0..game.board.size() { game.is_pinned(fragment) }
  }

  groups = game.board.groups()
  prove every fragment in 0..game.board.size() {
    any group in groups {
      group.has(fragment) and game.board.are_joined(group[0], fragment)
    }
  }

  free = groups.filter(group => not game.is_pinned(group[0]))
  if selected is some(fragment) and (free.is_empty() or not game.is_pinned(fragment)) {
    return fragment
  }

  (try (if free.is_empty() { groups } else { free }).min_by(group => group.size))[0]
}

// The hint that brings one fragment to another, unless they're joined or no evidence ties them.
pub fn between(game: Game, fragment: Size, neighbor: Size) -> Hint? {
  game.planet.seams
    .filter_map(seam => across(game, fragment, seam))
    .first_where(hint => hint.fragment == fragment and hint.neighbor == neighbor)
}

fn across(game: Game, mover: Size, seam: Seam) -> Hint? {
  claim if result is some(hint) { game.board.are_joined(mover, hint.fragment) }

  is_first = game.board.are_joined(mover, seam.first)
  if is_first == game.board.are_joined(mover, seam.second) { return none }
  (fragment, neighbor) = if is_first {
    (seam.first, seam.second)
  } else {
    (seam.second, seam.first)
  }

  clue = try game.planet.clues.first_where(clue => {
    clue.counts_on.has(fragment)
      and clue.counts_on.has(neighbor)
      and encloses(clue.outline, seam.middle)
  })

  Hint { fragment, neighbor, evidence: clue.evidence }
}

// Where the fragment's center is, and where it should go.
pub fn Hint.journey(self, game: Game) -> (Vector, Vector) {
  center = game.planet.fragments[@fragment].center
  (game.board.pose(@fragment).apply(center), game.board.pose(@neighbor).apply(center))
}
