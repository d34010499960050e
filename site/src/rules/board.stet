// Where the fragments are, and which of them are locked together.
import ../sphere/rotation { Rotation }
import ./dropping
import ./seam { Seam }

// A fragment has one group's number, and no pose but its group's. So it can't be in two groups, or
// be left behind by its own. A group that has been absorbed leaves an unused pose.
pub type Board { pub readonly group_of: List<Size>, pub readonly poses: List<Rotation> }
  claim every group in @group_of { group < @poses.size }

// Each fragment starts in a group of its own.
pub fn Board.new(take poses: List<Rotation>) -> Board {
  claim result.size() == poses.size
  claim every fragment in 0..result.size() { result.group_of[fragment] == fragment }
  claim every fragment in 0..result.size() { identical(result.pose(fragment), poses[fragment]) }

  Board { group_of: List.filled_by(poses.size, fragment => fragment), poses }
}

pub fn Board.size(self) -> Size { @group_of.size }

pub fn Board.pose(self, fragment: Size) -> Rotation {
  require fragment < @size()

  @poses[@group_of[fragment]]
}

pub fn Board.all_poses(self) -> List<Rotation> {
  claim result.size == @size()
  claim every fragment in 0..@size() { identical(result[fragment], @pose(fragment)) }

  @group_of.map(group => @poses[group])
}

pub fn Board.are_joined(self, first: Size, second: Size) -> Bool {
  first < @size() and second < @size() and @group_of[first] == @group_of[second]
}

pub fn Board.is_whole(self) -> Bool {
  claim result == every a in 0..@size() {
    every b in 0..@size() { @are_joined(a, b) }
  }

  @group_of.all(group => group == @group_of[0])
}

fn Board.members(self, group: Size) -> List<Size> {
  claim every fragment in 0..@size() { result.has(fragment) == (@group_of[fragment] == group) }
  claim lists_fragments_once(result, @size())
  claim result.size == @group_of.count(its_group => its_group == group)

  var found = List<Size>()
  for fragment, its_group in @group_of {
    if its_group == group { found.push(fragment) }
  }

  found
}

spec fn lists_fragments_once(group: [Size], count: Int) -> Bool {
  (every member in group { member < count })
    and every i in 1..group.size { group[i - 1] < group[i] }
}

// The fragment, and all that are locked to it.
pub fn Board.group_with(self, fragment: Size) -> List<Size> { @members(@group_of[fragment]) }

pub fn Board.groups(self) -> List<List<Size>> {
  claim every fragment in 0..@size() { result.count(group => group.has(fragment)) == 1 }
  claim every group in result {
    not group.is_empty() and lists_fragments_once(group, @size())
  }

  claim every group in result {
    every a in 0..@size() {
      every b in 0..@size() {
        if group.has(a) { group.has(b) == @are_joined(a, b) }
      }
    }
  }

  var found = List<List<Size>>()
  for group in 0..@poses.size {
    invariant every fragment in 0..@size() {
      found.count(listed => listed.has(fragment))
        == (if @group_of[fragment] < group { 1 } else { 0 })
    }

    members = @members(group)
    if not members.is_empty() { found.push(members) }
  }

  found
}

// Gives a new pose to the fragment's whole group, and to nothing else.
pub fn Board.place(edit self, fragment: Size, pose: Rotation) {
  require fragment < @size()
  claim @group_of == old @group_of
  claim every other in 0..@size() {
    identical(
      @pose(other),
      if @are_joined(fragment, other) { pose } else { (old self).pose(other) },
    )
  }

  @poses[@group_of[fragment]] = pose
}

// Whether the seam lies between the fragment's group and another, and its two sides fit.
pub fn Board.can_lock(self, fragment: Size, seam: Seam) -> Bool {
  seam.first < @size()
    and seam.second < @size()
    and @are_joined(fragment, seam.first) != @are_joined(fragment, seam.second)
    and seam.fits(@pose(seam.first), @pose(seam.second))
}

// Lets go of the fragment's group, and returns whether it joined anything. A lock shifts land and
// lengthens the group's edge, so it can lead to another.
pub fn Board.drop(edit self, fragment: Size, seams: [Seam]) -> Bool {
  require fragment < @size()
  claim terminates
  claim dropping.follows_the_rules(old self, self, fragment, seams)
  claim result == seams.any(seam => (old self).can_lock(fragment, seam))
  claim if result {
    dropping.rests_on_the_largest(old self, self, fragment)
  } else {
    identical(self, old self)
  }

  start = copy self
  if not @lock(fragment, seams, start) { return false }
  proof a_lock_crosses_no_fence(old self, old self, self, fragment, seams)
  loop {
    decreases count_apart(self, fragment, @size())

    // The next lock requires this.
    invariant dropping.undoes_no_join(old self, self)
    invariant dropping.joins_all_that_fitted(old self, self, fragment, seams)
    invariant dropping.leaves_the_rest_alone(old self, self, fragment)
    invariant dropping.rests_on_the_largest(old self, self, fragment)
    invariant dropping.joins_only_through_fits(old self, self, fragment, seams)

    spec before = self
    if not @lock(fragment, seams, start) { return true }

    // No one lock crosses a fence, so the drop doesn't.
    proof a_lock_crosses_no_fence(old self, before, self, fragment, seams)
    proof a_gain_leaves_fewer_apart(before, self, fragment, @size())
  }
}

// Locks the fragment's group to every neighbor that it fits, and returns false if there's none.
// They're all judged before any land shifts, since closing one gap can widen another. The group
// then rests on the largest landmass that it has gained since `start`, when it was let go.
fn Board.lock(edit self, fragment: Size, seams: [Seam], start: Board) -> Bool {
  require fragment < @size(), start.size() == @size()
  proved require dropping.undoes_no_join(start, self)
  claim @size() == old @size()
  claim result == seams.any(seam => (old self).can_lock(fragment, seam))
  claim if not result { identical(self, old self) }
  claim closes(old self, self, fragment, seams)
  claim dropping.undoes_no_join(old self, self)
  claim dropping.leaves_the_rest_alone(old self, self, fragment)
  claim result == any other in 0..@size() { dropping.is_gained(old self, self, fragment, other) }
  claim if result {
    any still in 0..@size() {
      dropping.leads_the_gains(start, self, fragment, still)
        and identical(@pose(still), (old self).pose(still))
    }
  }

  fitting = seams.filter(seam => @can_lock(fragment, seam))
  joins = List.filled_by(@size(), other => {
    fitting.any(seam => @are_joined(other, seam.first) or @are_joined(other, seam.second))
  })

  prove every other in 0..@size() {
    joins[other] == is_beside_a_fit(self, other, fragment, seams)
  }

  is_gained =
    List.filled_by(@size(), other => joins[other] and not start.are_joined(fragment, other))
  prove every seam in seams {
    if @can_lock(fragment, seam) { is_gained[seam.first] or is_gained[seam.second] }
  }

  still = start.first_of_largest(is_gained) else return false
  @group_of = List.filled_by(@size(), other => @group_of[if joins[other] { still } else { other }])
  prove every other in 0..@size() { @are_joined(fragment, other) == joins[other] }
  prove dropping.leads_the_gains(start, self, fragment, still)
    and identical(@pose(still), (old self).pose(still))
  true
}

// Of the candidates whose groups are largest, the lowest. That's how the notebook orders them.
fn Board.first_of_largest(self, is_candidate: [Bool]) -> Size? {
  require is_candidate.size == @size()
  claim every other in 0..@size() {
    if is_candidate[other] {
      result is some(first) and not dropping.outranks(self, other, first)
    }
  }

  claim if result is some(first) { first < @size() and is_candidate[first] }

  List
    .filled_by(@size(), other => Size(other))
    .filter(other => is_candidate[other])
    .max_by(other => (@group_with(other).size, -other))
}

// The groups beside the seams that fitted have become one, and the others are as they were.
spec fn closes(before: Board, after: Board, held: Size, seams: [Seam]) -> Bool {
  every a in 0..before.size() {
    every b in 0..before.size() {
      after.are_joined(a, b)
        == (before.are_joined(a, b)
          or (is_beside_a_fit(before, a, held, seams) and is_beside_a_fit(before, b, held, seams)))
    }
  }
}

spec fn is_beside_a_fit(board: Board, fragment: Size, held: Size, seams: [Seam]) -> Bool {
  any seam in seams {
    board.can_lock(held, seam)
      and (board.are_joined(fragment, seam.first) or board.are_joined(fragment, seam.second))
  }
}

// `start` is the board as it was let go, and one lock leads from `before` to `after`.
proof fn a_lock_crosses_no_fence(
  start: Board,
  before: Board,
  after: Board,
  held: Size,
  seams: [Seam],
) {
  require held < start.size(), before.size() == start.size(), after.size() == start.size()
  require dropping.joins_only_through_fits(start, before, held, seams)
  require dropping.leaves_the_rest_alone(start, before, held)
  require identical(before, start) or dropping.rests_on_the_largest(start, before, held)
  require closes(before, after, held, seams)
  claim dropping.joins_only_through_fits(start, after, held, seams)

  prove every inside: Set<Size> {
    if inside.has(held) and dropping.is_fenced(start, inside, seams) {
      dropping.stays_inside(after, held, inside)
    }
  } by {
    prove dropping.stays_inside(before, held, inside)
    prove any still in 0..start.size() {
      inside.has(still) and identical(before.pose(held), start.pose(still))
    }

    prove every seam in seams {
      if before.can_lock(held, seam) { inside.has(seam.first) and inside.has(seam.second) }
    }
  }
}

// How many of the fragments below `end` aren't in the held group.
spec fn count_apart(board: Board, held: Size, end: Size) -> Int {
  claim result >= 0

  if end == 0 { return 0 }
  count_apart(board, held, end - 1) + (if board.are_joined(held, end - 1) { 0 } else { 1 })
}

proof fn a_gain_leaves_fewer_apart(before: Board, after: Board, held: Size, end: Size) {
  require dropping.undoes_no_join(before, after)
  claim count_apart(after, held, end) <= count_apart(before, held, end)
  claim every gained in 0..end {
    if after.are_joined(held, gained) and not before.are_joined(held, gained) {
      count_apart(after, held, end) < count_apart(before, held, end)
    }
  }

  if end > 0 { a_gain_leaves_fewer_apart(before, after, held, end - 1) }
}
