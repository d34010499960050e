import ./samples { Turn, place }

test "an outline encloses the same land wherever it's carried" (anywhere: Turn) {
  pose = anywhere.rotation()
  notched = [place(-20, -20), place(-20, 20), place(20, 20), place(0, 0), place(20, -20)]
  outline = notched.map(corner => pose.apply(corner))
  expect encloses(outline, pose.apply(place(-10, 0)))
  for outside in [place(10, 0), place(0, 40), place(10, 180)] {
    expect not encloses(outline, pose.apply(outside))
  }
}
