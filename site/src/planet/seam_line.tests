import ./planet { Planet, Recipe }

test "each step of a seam is drawn once, unless a clue lies on it" (recipe: Recipe) {
  world = Planet(recipe)
  for seam in world.seams {
    coast = world.fragments[seam.second].coast
    lines = world.seam_lines_on[seam.second].filter(line => line.neighbor == seam.first)
    expect world.seam_lines_on[seam.first].all(line => line.neighbor != seam.second)
    for i, point in coast {
      next = (i + 1) % coast.size
      is_due = point.neighbor == seam.first
        and not world.clues.any(
          clue => [i, next].any(end => encloses(clue.outline, coast[end].ancient))
        )
      drawn =
        lines.count(line => line.corners.find(i) is some(at) and line.corners.get(at + 1) == next)
      expect drawn == if is_due { 1 } else { 0 }
    }
  }
}
