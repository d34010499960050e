// One attempt at one planet.
import ../planet/clue { Clue }
import ../planet/coast
import ../planet/evidence { Evidence }
import ../planet/planet { Planet }
import ../sphere/dial { Dial }
import ../sphere/outline
import ../sphere/rotation { Rotation }
import ../sphere/vector { Vector }
import ./board { Board }
import ./dropping
import ./seam { Seam }

// `shores` has each fragment's outline, with the lost land put back along its locked seams.
// `pins` has the fragments that have a pin in them. One pin holds a whole group, however it grows.
pub type Game {
  pub readonly planet: Planet,
  pub readonly board: Board,
  pub readonly shores: List<List<Vector>>,
  pins: List<Size> = [],
}

pub fn Game.new(take planet: Planet) -> Game {
  claim every fragment in 0..result.board.size() { not result.is_pinned(fragment) }

  board = Board(planet.poses_at(1.0))
  Game { shores: mended_shores(planet, board), planet, board }
}

fn mended_shores(planet: Planet, board: Board) -> List<List<Vector>> {
  List.filled_by(board.size(), i => coast.mended(planet.fragments[i].coast, board.group_with(i)))
}

pub fn Game.joins_made(self) -> Int { @board.size() - @board.groups().size }
pub fn Game.joins_needed(self) -> Int { @board.size() - 1 }

// The groups from the bottom up. Smaller ones lie on larger ones, so that none can be buried.
pub fn Game.layers(self, selected: Size?) -> List<List<Size>> {
  claim every fragment in 0..@board.size() { result.count(group => group.has(fragment)) == 1 }

  @board.groups().sorted_by(group => (-group.size, group.any(member => member == selected)))
}

// The topmost fragment that has land at this place.
pub fn Game.fragment_at(self, place: Vector, selected: Size?) -> Size? {
  @layers(selected).flat_map(group => group).last_where(fragment => {
    outline.encloses(@shores[fragment], @board.pose(fragment).inverse().apply(place))
  })
}

pub fn Game.centers(self) -> List<Vector> {
  List.filled_by(@board.size(), i => @board.pose(i).apply(@planet.fragments[i].center))
}

// The dial of the fragment's group, at its place on the ancient landmass.
pub fn Game.dial(self, fragment: Size) -> Dial {
  Dial.around(@board.group_with(fragment).flat_map(member => @shores[member]))
}

pub fn Game.middle_of_group(self, fragment: Size) -> Vector {
  @board.pose(fragment).apply(@dial(fragment).center)
}

pub fn Game.is_pinned(self, fragment: Size) -> Bool {
  claim if @board.is_whole() { not result }

  @pins.any(pin => @board.are_joined(pin, fragment)) and not @board.is_whole()
}

// Pins or frees the fragment's whole group.
pub fn Game.set_pinned(edit self, fragment: Size, is_pinned: Bool) {
  require fragment < @board.size()
  claim every other in 0..@board.size() {
    @is_pinned(other)
      == if @board.are_joined(fragment, other) {
        is_pinned and not @board.is_whole()
      } else {
        (old self).is_pinned(other)
      }
  }

  // It moves nothing and joins nothing.
  claim identical(self, Game { ..old self, pins: @pins })

  @pins = @pins.filter(pin => not @board.are_joined(pin, fragment))
  if is_pinned { @pins.push(fragment) }
}

// Every slide and spin comes through here. It changes one group's pose, and no outline or join.
pub fn Game.place(edit self, fragment: Size, pose: Rotation) {
  require fragment < @board.size(), not @is_pinned(fragment)
  claim identical(@planet, old @planet) and identical(@shores, old @shores)
  claim @board.group_of == old @board.group_of
  claim every other in 0..@board.size() {
    identical(
      @board.pose(other),
      if @board.are_joined(fragment, other) { pose } else { (old @board).pose(other) },
    )
  }

  // No pin comes out, and no pinned land moves.
  claim every other in 0..@board.size() {
    @is_pinned(other) == (old self).is_pinned(other)
      and if @is_pinned(other) { identical(@board.pose(other), (old @board).pose(other)) }
  }

  @board.place(fragment, pose)
}

// Locks the fragment's group to every neighbor that it fits, and returns the fragments that it
// gained.
pub fn Game.settle(edit self, fragment: Size) -> List<Size> {
  require fragment < @board.size(), not @is_pinned(fragment)
  claim dropping.follows_the_rules(old @board, @board, fragment, old @planet.seams)
  claim every other in 0..@board.size() {
    result.has(other)
      == (@board.are_joined(fragment, other) and not (old @board).are_joined(fragment, other))
  }

  // Only a join may change an outline.
  claim identical(@planet, old @planet)
  claim (old self).would_lock(fragment) or identical(@shores, old @shores)

  // The gold glow tells the truth.
  claim (old self).would_lock(fragment) == any other in 0..@board.size() { result.has(other) }

  // A landmass is pinned if any of its parts was, until it's whole.
  claim every other in 0..@board.size() {
    @is_pinned(other)
      == (not @board.is_whole() and any part in 0..@board.size() {
        @board.are_joined(part, other) and (old self).is_pinned(part)
      })
  }

  // Pinned land gives way only to another landmass that the drop gains, and that outranks it.
  claim every other in 0..@board.size() {
    if (old self).is_pinned(other) and not identical(@board.pose(other), (old @board).pose(other)) {
      result.has(other) and any rival in result {
        not (old @board).are_joined(rival, other)
          and dropping.leads_the_gains(old @board, @board, fragment, rival)
      }
    }
  }

  before = @board.group_with(fragment)
  @lock_along(fragment, copy @planet.seams)
  @board.group_with(fragment).filter(member => not before.has(member))
}

pub fn Game.lock_along(edit self, fragment: Size, seams: [Seam]) {
  require not @is_pinned(fragment)  // The land that's dropped shifts to meet its neighbor.

  if @board.drop(fragment, seams) { @shores = mended_shores(@planet, @board) }
}

pub fn Game.would_lock(self, fragment: Size) -> Bool {
  @planet.seams.any(seam => @board.can_lock(fragment, seam))
}

pub fn Game.is_matched(self, clue: Clue) -> Bool {
  clue.counts_on.all(fragment => @board.are_joined(fragment, clue.counts_on[0]))
}

// The evidence on a group that also lies somewhere else.
pub fn Game.unmatched_on(self, group: [Size]) -> List<Evidence> {
  @planet.clues
    .filter(clue => not @is_matched(clue) and group.any(member => clue.counts_on.has(member)))
    .map(clue => clue.evidence)
}

// A member of the next group after the fragment's, in the order of their first members.
pub fn Game.group_after(self, fragment: Size?) -> Size {
  current = @board.group_with(fragment else return 0)[0]
  @board.groups().map(group => group[0]).filter(first => first > current).min() else 0
}
