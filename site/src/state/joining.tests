// Locks land together, by every means and in both views.
import test_tabs { wait }
import ../player { start }
import ../rules/board { Board }
import ../rules/layout { at, posed }
import ../rules/seam { Seam }
import ../sphere/rotation { Rotation }
import ../sphere/samples { east }
import ../sphere/vector { right, up }

with test_tabs

test "a neighbor locks only once it's turned the right way and let go" {
  set_time_limit(120s)
  var player = start()
  Seam { first, second, middle } = player.nearest_seam()
  locked = "{player.name(first)} is now locked to {player.name(second)}."
  player.bring(first, Rotation.about(middle, 0.5).then(player.poses[second]))
  player.tab.pointer_up()
  expect player.coaching() != locked

  player.bring(first, Rotation.about(middle, 0.1).then(player.poses[second]))
  expect player.coaching() != locked
  player.tab.pointer_up()
  expect player.coaching() == locked
  wait(2s)
  expect player.sees_land(player.poses[second].apply(middle))
}

test "a fragment that's let go between two neighbors locks to both" {
  set_time_limit(120s)
  var player = start()
  (wendis, yaros, caldium) = (player.find("Wendis"), player.find("Yaros"), player.find("Caldium"))
  seams =
    player.planet.seams.filter(seam => seam.first == wendis and [yaros, caldium].has(seam.second))
  neighbors = seams.map(seam => {
    posed(Rotation.about(seam.middle, if seam.second == yaros { 0.17 } else { -0.17 }), [
      seam.second,
    ])
  })

  player.set_out(neighbors + [at(0, [wendis])])
  player.visit(wendis)
  expect player.tab.is_visible("0 of 7 joins")
  player.press_at(player.center(wendis))
  expect player.coaching() == "That fits. Let go to lock it."
  player.tab.pointer_up()
  expect player.coaching() == "Wendis is now locked to Yaros and Caldium."
  wait(2s)
  expect seams.size == 2
    and seams.all(seam => player.sees_land(player.poses[caldium].apply(seam.middle)))
  player.tab.reload()
  expect player.tab.is_visible("2 of 7 joins")
    and player.tab.is_visible("Wendis, Yaros and Caldium")
}

test "a locked pair moves as one" {
  set_time_limit(120s)
  var player = start()
  (itheth, soland) = (player.find("Itheth"), player.find("Soland"))
  player.bring(itheth, player.poses[soland])
  player.tab.pointer_up()
  left_behind = player.center(soland)
  player.carry(itheth, player.lens.place_at(player.lens.x - 40.0, player.lens.y))
  player.tab.pointer_up()
  wait(1s)
  player.poses[soland] = player.poses[itheth]
  expect player.sees_land(player.center(soland)) and not player.sees_land(left_behind)
}

test "the same drop joins the same land in both views, and leaves it in the same place" {
  set_time_limit(120s)
  var player = start(), boards = List<Board>()
  (itheth, soland, untouched) = (player.find("Itheth"), player.find("Soland"), copy player.poses)
  for _ in 0..2 {
    player.poses = untouched
    player.hear_poses()
    goal = player.poses[soland]
    for (miss, joins) in [(0.13, "0 of 7 joins"), (0.06, "1 of 7 joins")] {
      player.bring(itheth, Rotation.about(up, miss).then(goal))
      player.tab.pointer_up()
      expect player.tab.is_visible(joins)
    }

    boards.push(player.saved_game().board)
    player.tab.press("escape")
    player.switch_view()
  }

  expect boards[0].groups() == boards[1].groups()
  for i in 0..8 { expect boards[0].pose(i).angle_to(boards[1].pose(i)) < 1e-9 }
}

test "the spin buttons can finish a join" {
  set_time_limit(120s)
  var player = start()
  Seam { first, second, .. } = player.nearest_seam()
  player.bring(
    first,
    Rotation.about(player.planet.fragments[first].center, 0.45).then(player.poses[second]),
  )
  player.tab.pointer_up()
  player.tab.click("Spin counterclockwise")
  expect player.tab.is_visible("0 of 7 joins")
  for _ in 0..4 { player.tab.click("Spin clockwise") }
  expect player.tab.is_visible("1 of 7 joins")
}

test "an arrow locks land as soon as it fits, and the pair then slides as one" {
  set_time_limit(120s)
  var player = start()
  Seam { first, second, .. } = player.nearest_seam()
  above = player.poses[second].then(Rotation.about(player.lens.turn.inverse().apply(right), -0.23))
  player.set_out([posed(above, [first])])
  player.visit(first)
  player.tab.press("down")
  expect player.tab.is_visible("0 of 7 joins")
  for _ in 0..2 { player.tab.press("down") }
  expect player.tab.is_visible("1 of 7 joins")

  player.poses[first] = player.poses[second]
  unmoved = copy player
  for _ in 0..4 { player.tab.press("down") }
  wait(2s)
  for fragment in [first, second] {
    player.poses[fragment] =
      player.poses[fragment].then(Rotation.about(player.lens.turn.inverse().apply(right), 0.2))
    expect player.sees_all_of(fragment) and not unmoved.sees_all_of(fragment)
  }
}

type Means = pointer | arrow | spin_key | spin_button

test "the largest landmass stays still, whatever makes the join" {
  set_time_limit(5m)
  var player = start()
  three = ["Wendis", "Yaros", "Kestune"].map(name => player.find(name))
  (itheth, caldium) = (player.find("Itheth"), player.find("Caldium"))
  for means in Means.all {
    near = match means {
      :pointer => east(4.0)
      :arrow => east(1.0)
      :spin_key | :spin_button => Rotation.about(player.dial(caldium).center, 0.13).then(east(4.0))
    }

    player.set_out([at(0, three), at(8, [itheth]), posed(near, [caldium])], rest: east(180.0))
    player.visit(caldium)
    expect player.tab.is_visible("2 of 7 joins")
    match means {
      :pointer => {
        player.bring(caldium, east(3.0))
        player.tab.pointer_up()
      }
      :arrow => player.tab.press("right")
      :spin_key => player.tab.press("e")
      :spin_button => player.tab.click("Spin clockwise")
    }

    expect player.tab.is_visible("4 of 7 joins")
    saved = player.saved_game().board
    expect (three + [itheth, caldium]).all(member => saved.pose(member) == east(0.0))

    wait(2s)
    unmoved = copy player
    player.poses[itheth] = east(0.0)
    expect player.sees_all_of(itheth) and not unmoved.sees_all_of(itheth)
    expect player.sees_all_of(three[0])
  }
}
