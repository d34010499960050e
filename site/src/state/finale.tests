import random
import test_tabs { becomes_true, css, wait }
import ../player { Player, start, start_on_map }
import ../rules/layout { at }
import ../sphere/vector { front }

with test_tabs

// Fetches each fragment by its name, and carries it round the globe in stages.
fn assemble(edit player: Player, site: Rotation) {
  for fragment in 0..player.poses.size {
    goal = site.apply(player.planet.fragments[fragment].center)
    player.visit(fragment)
    while player.lens.spot(goal).depth < 0.4 {
      from = player.center(fragment)
      player.carry(fragment, Rotation.about(from.cross(goal), 1.0).apply(from))
      player.tab.pointer_up()
      player.visit(fragment)
    }

    player.bring(fragment, site)
    player.tab.pointer_up()
  }
}

test "a landmass that's built on the north pole breaks up into today's continents" {
  set_time_limit(5m)
  var player = start()
  tab = player.tab
  tab.set_frame_rate(4)
  assemble(edit player, Rotation.between(front, up))
  expect tab.is_visible("7 of 7 joins")
  expect player.coaching() == "The landmass is whole!"

  wait(4s)
  expect tab.texts(css(".date")) == ["240 million years ago"]
  player.lens.turn = Rotation.about(right, 0.12)
  expect player.planet.seams.all(seam => player.sees_land(seam.middle))

  wait(20s)
  expect tab.texts(css(".date")) == ["Today"]
  player.poses = player.planet.poses_at(1.0)
  player.lens.turn = Rotation.about(up, -2.2).then(player.lens.turn)
  in_view = player.fragments().filter(i => player.depth(i) > 0.5)
  expect not in_view.is_empty() and in_view.all(i => player.sees_island(i))

  // Nothing can be picked up during the film, and the slider keeps its own keys.
  player.tap(in_view[0])
  tab.press("n")
  expect tab.count(css(".landmasses [aria-pressed=true]")) == 0
  tab.type("Time since the breakup", "100")
  tab.press_in("Time since the breakup", "right")
  wait(1s)
  expect tab.texts(css(".date")) == ["139 million years ago"]
  tab.click("Play")
  wait(1s)
  tab.click("Pause")
  paused_at = tab.texts(css(".date"))
  wait(1s)
  expect tab.texts(css(".date")) == paused_at and paused_at != ["139 million years ago"]
}

test "a landmass that's built opposite its ancient place stays in view as the film begins" {
  set_time_limit(120s)
  player = start()
  player.return_to_finished_game()
  player.tab.set_frame_rate(10)
  for _ in 0..20 {
    wait(100ms)
    expect player.sees_land(player.lens.place_at(player.lens.x, player.lens.y))
  }

  expect player.tab.is_visible("This is Joragaea.")
}

test "rewinding the film shows the landmass again" {
  set_time_limit(5m)
  var player = start()
  player.return_to_finished_game()
  player.tab.set_frame_rate(4)
  expect becomes_true(30s, () => player.tab.is_visible("Today"))
  player.tab.type("Time since the breakup", "0")
  wait(1s)
  expect player.tab.is_visible("This is Joragaea.")
  player.lens.turn = Rotation.about(right, 0.12)
  expect player.planet.seams.all(seam => player.sees_land(seam.middle))
}

test "the view depends on the date and the player's own rolls, however the date was reached" {
  set_time_limit(5m)
  is_reduced = each(false, true)
  var player = start(), rng = random.new(1), rolled = Rotation.about(right, 0.12)
  tab = player.tab
  tab.set_reduced_motion(is_reduced)
  player.return_to_finished_game()
  tab.set_frame_rate(4)
  wait(1500ms)  // The camera is still on its way to the landmass.
  for round in 0..6 {
    tab.type("Time since the breakup", "{rng.below(150)}")
    tab.click("Play")
    if round % 2 == 1 {
      (key, axis) = [("right", up), ("down", right)][rng.below(2)]
      tab.press(key)
      rolled = rolled.then(Rotation.about(axis, 0.35))
    }

    wait(2s)
    if rng.chance(0.5) { tab.click("Pause") }
    tab.type("Time since the breakup", "240")
    wait(500ms)
    player.lens.turn = Rotation.about(up, if is_reduced { 0.0 } else { -2.2 }).then(rolled)
    expect player.sees_island(player.nearest_fragment())
  }
}

test "on the map the film stays on the landmass's place, with north at the top, until it's rolled" {
  set_time_limit(5m)
  var player = start_on_map()
  tab = player.tab
  tab.set_reduced_motion(each(false, true))
  player.return_to_finished_game()
  tab.set_frame_rate(4)
  wait(1500ms)
  player.tap_on_map(0.0, 0.0)  // The map is still on its way to the landmass.
  wait(2s)
  player.lens.turn = Rotation.identity()
  ancient = Player { ..player, poses: player.planet.poses_at(0.0) }
  expect ["Yaros", "Wendis", "Itheth", "Caldium"].all(
    name => ancient.sees_all_of(player.find(name))
  )

  expect becomes_true(30s, () => tab.is_visible("Today"))
  wait(500ms)
  expect ["Yaros", "Itheth", "Soland"].all(name => player.sees_island(player.find(name)))

  player.roll_map(player.place_at(0.0, 0.0), player.place_at(0.3, 0.3))
  for _ in 0..2 { player.switch_view() }
  expect ["Fennia", "Itheth", "Soland"].all(name => player.sees_all_of(player.find(name)))

  // A second showing starts square again, in both views.
  tab.click("Play again")
  wait(2s)
  player.switch_view()
  player.lens.turn = Rotation.about(right, 0.12)
  expect player.planet.seams.all(seam => player.sees_land(seam.middle))
}

test "a game without hints is told so, and the film's caption follows its date" {
  set_time_limit(120s)
  var player = start()
  player.set_out([at(0, player.fragments())])
  wait(2s)
  expect player.tab.is_visible("You needed no hints.")
  for (million_years_ago, caption) in [
    (239, "Rifts tear Joragaea apart."),
    (193, "Rifts tear Joragaea apart."),
    (192, "New oceans open."),
    (109, "New oceans open."),
    (108, "The sea wears the coasts down."),
    (1, "The sea wears the coasts down."),
    (0, "They lie where you found them."),
  ] {
    player.tab.type("Time since the breakup", "{240 - million_years_ago}")
    date = if million_years_ago == 0 { "Today" } else { "{million_years_ago} million years ago" }
    expect player.tab.texts(css(".date, .timeline [role=status]")) == [date, caption]
  }
}
