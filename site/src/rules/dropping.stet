// What a whole drop may move and join, however many locks it makes. Only claims use this.
import ./board { Board }
import ./seam { Seam }

pub spec fn follows_the_rules(before: Board, after: Board, held: Size, seams: [Seam]) -> Bool {
  after.size() == before.size()
    and joins_all_that_fitted(before, after, held, seams)
    and joins_all_that_fitted(after, after, held, seams)  // So no fit is left at the new edge.
    and joins_only_through_fits(before, after, held, seams)
    and undoes_no_join(before, after)
    and leaves_the_rest_alone(before, after, held)
    and (identical(after, before) or rests_on_the_largest(before, after, held))
}

pub spec fn joins_all_that_fitted(before: Board, after: Board, held: Size, seams: [Seam]) -> Bool {
  every seam in seams {
    if is_on(before, seam)
        and (before.are_joined(held, seam.first) or before.are_joined(held, seam.second))
        and seam.fits(before.pose(seam.first), before.pose(seam.second)) {
      after.are_joined(seam.first, seam.second)
    }
  }
}

// Draw any fence round the held land that no fit crosses, and the drop joins nothing outside it.
pub spec fn joins_only_through_fits(
  before: Board,
  after: Board,
  held: Size,
  seams: [Seam],
) -> Bool {
  every inside: Set<Size> {
    if inside.has(held) and is_fenced(before, inside, seams) { stays_inside(after, held, inside) }
  }
}

pub spec fn stays_inside(board: Board, held: Size, inside: Set<Size>) -> Bool {
  every other in 0..board.size() {
    if board.are_joined(held, other) { inside.has(other) }
  }
}

// The fence cuts no group. Nothing outside fits across it, even if the land inside all shifts to
// meet one of its fragments.
pub spec fn is_fenced(board: Board, inside: Set<Size>, seams: [Seam]) -> Bool {
  cuts_no_group = every a in 0..board.size() {
    every b in 0..board.size() {
      if board.are_joined(a, b) { inside.has(a) == inside.has(b) }
    }
  }

  cuts_no_group and every seam in seams {
    every still in 0..board.size() {
      if is_on(board, seam)
          and inside.has(still)
          and inside.has(seam.first) != inside.has(seam.second) {
        not seam.fits(
          board.pose(if inside.has(seam.first) { still } else { seam.first }),
          board.pose(if inside.has(seam.second) { still } else { seam.second }),
        )
      }
    }
  }
}

pub spec fn undoes_no_join(before: Board, after: Board) -> Bool {
  every a in 0..before.size() {
    every b in 0..before.size() {
      if before.are_joined(a, b) { after.are_joined(a, b) }
    }
  }
}

// Land that doesn't end up in the held group keeps its place, and is joined to nothing new.
pub spec fn leaves_the_rest_alone(before: Board, after: Board, held: Size) -> Bool {
  every a in 0..before.size() {
    if not after.are_joined(held, a) {
      identical(after.pose(a), before.pose(a))
        and every b in 0..before.size() { after.are_joined(a, b) == before.are_joined(a, b) }
    }
  }
}

// The largest landmass that was gained hasn't moved, so a lone neighbor never does.
pub spec fn rests_on_the_largest(before: Board, after: Board, held: Size) -> Bool {
  any still in 0..before.size() {
    leads_the_gains(before, after, held, still) and identical(after.pose(still), before.pose(still))
  }
}

pub spec fn leads_the_gains(before: Board, after: Board, held: Size, leader: Size) -> Bool {
  is_gained(before, after, held, leader) and every other in 0..before.size() {
    if is_gained(before, after, held, other) { not outranks(before, other, leader) }
  }
}

// The notebook lists landmasses by their lowest fragments, so the lowest of all wins a tie.
pub spec fn outranks(board: Board, a: Size, b: Size) -> Bool {
  continents(board, a) > continents(board, b)
    or (continents(board, a) == continents(board, b) and a < b)
}

pub spec fn is_gained(before: Board, after: Board, held: Size, fragment: Size) -> Bool {
  after.are_joined(held, fragment) and not before.are_joined(held, fragment)
}

// How many continents the fragment's landmass has.
spec fn continents(board: Board, fragment: Size) -> Int {
  board.group_of.count(group => group == board.group_of[fragment])
}

// However the choice is made, no continent may be moved to meet a smaller landmass than its own.
pub proof fn nothing_moves_to_meet_smaller_land(
  before: Board,
  after: Board,
  held: Size,
  seams: [Seam],
  moved: Size,
) {
  require held < before.size(), moved < before.size(), follows_the_rules(before, after, held, seams)
  require not before.are_joined(held, moved), not identical(after.pose(moved), before.pose(moved))
  claim any still in 0..before.size() {
    after.are_joined(moved, still)
      and not before.are_joined(moved, still)
      and identical(after.pose(still), before.pose(still))
      and continents(before, still) >= continents(before, moved)
  }
}

spec fn is_on(board: Board, seam: Seam) -> Bool {
  seam.first < board.size() and seam.second < board.size()
}
