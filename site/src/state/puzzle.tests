import json
import random { Rng }
import test_tabs { css, wait }
import ../planet/planet { Level }
import ../player { Player, globe, start }
import ../rules/layout { at }
import ../rules/game { Game }

with test_tabs

test "a reload keeps the joins, and forgets a move that wasn't finished" {
  set_time_limit(120s)
  var player = start()
  soland = player.poses[player.find("Soland")]
  player.bring(player.find("Itheth"), soland)
  player.tab.pointer_up()
  player.tab.press("escape")
  player.bring(player.find("Umbica"), soland)
  player.tab.reload()
  wait(200ms)
  expect player.tab.is_visible("1 of 7 joins") and player.tab.is_visible("Itheth and Soland")
}

test "a save that can't be read gives the first planet" {
  set_time_limit(120s)
  tab = start().tab
  tab.store(:local, "progress", `{"recipe":{"number":0,"level":"gentle"}}`)
  tab.reload()
  expect tab.is_visible("Planet 1 Classic")
}

test "two tabs play one game, and the joins of both are kept" {
  set_time_limit(120s)
  var early = start(), late = start()
  soland = early.poses[early.find("Soland")]
  early.bring(early.find("Itheth"), soland)
  early.tab.pointer_up()
  expect late.tab.is_visible("1 of 7 joins")
  late.bring(late.find("Umbica"), soland)
  late.tab.pointer_up()
  expect early.tab.is_visible("Umbica, Itheth and Soland")
  early.tab.reload()
  expect early.tab.is_visible("Umbica, Itheth and Soland") and early.tab.is_visible("2 of 7 joins")
}

test "a game goes on when its save is erased or damaged, or can't be written" {
  set_time_limit(120s)
  var player = start()
  soland = player.poses[player.find("Soland")]
  player.bring(player.find("Itheth"), soland)
  player.tab.pointer_up()
  match each("erased", "damaged", "full") {
    "erased" => player.tab.store(:local, "progress", none)
    "damaged" => player.tab.store(:local, "progress", "?")
    else => player.tab.set_storage_full(true)
  }

  player.bring(player.find("Umbica"), soland)
  player.tab.pointer_up()
  player.tab.press("q")
  player.tab.hide()
  player.tab.show()
  wait(400ms)
  expect player.tab.is_visible("2 of 7 joins")
}

test "a tab that's showing the film follows another to a finished planet, and to a new one" {
  set_time_limit(120s)
  player = start()
  player.return_to_finished_game()
  wait(2s)
  finished = Progress { ..player.saved(), recipe: Recipe { number: 2, level: :classic } }
  player.store(finished)
  wait(2s)
  expect player.tab.is_visible("This is {finished.resume().planet.landmass_name}.")
  player.store(Progress { recipe: player.planet.recipe })
  wait(2s)
  expect player.tab.count(css(".timeline")) == 0 and player.sees_island(player.nearest_fragment())
}

test "a click in a tab that was left open doesn't undo the joins made in another" {
  set_time_limit(120s)
  forgotten = start()
  var player = start()
  player.bring(player.find("Itheth"), player.poses[player.find("Soland")])
  player.tab.pointer_up()
  player.tab.close()

  forgotten.tap(forgotten.find("Yaros"))
  forgotten.tab.reload()
  expect forgotten.tab.is_visible("1 of 7 joins") and forgotten.tab.is_visible("Itheth and Soland")
}

// What another tab might save next.
fn play_elsewhere(edit rng: Rng, edit played: Game) {
  if rng.chance(0.8) and hint.find(played, none) is some(next) {
    played.place(next.fragment, played.board.pose(next.neighbor))
    _ = played.settle(next.fragment)
  } else {
    played = Progress { recipe: Recipe { number: 2, level: Level.all[rng.below(2)] } }.resume()
  }
}

// Presses a key, or else ends one drag and begins the next.
fn play_here(edit rng: Rng, player: Player) {
  if rng.chance(0.5) {
    return player.tab.press(["n", "h", "q", "left", "escape"][rng.below(5)])
  }

  player.tab.finger_up()
  player.tab.press("n")
  wait(1s)
  player.tab.finger_down(globe(), player.lens.x, player.lens.y)
  player.tab.finger_move(globe(), player.lens.x + 30.0, player.lens.y)
}

test "whatever is done in one tab, another tab's planet and joins are kept" {
  set_time_limit(5m)
  player = start()
  var rng = random.new(each(1, 2))
  player.tab.press("h")
  player.tab.finger_down(globe(), player.lens.x, player.lens.y)
  for _ in 0..30 {
    var before = player.saved().resume()
    if rng.chance(0.4) {
      play_elsewhere(edit rng, edit before)

      // A tab that the browser has frozen isn't told of a save.
      is_heard = rng.chance(0.5)
      player.tab.store(
        :local,
        "progress",
        json.encode(Progress.of_game(before, 0, none)),
        is_heard: is_heard,
      )
      wait(200ms)
      tally = "{before.joins_made()} of {before.joins_needed()} joins"
      if is_heard { expect player.tab.texts(css(".tally")) == [tally] }
    }

    play_here(edit rng, player)
    after = player.saved().resume()
    expect after.planet.recipe == before.planet.recipe
    for group in before.board.groups() {
      expect group.all(member => after.board.are_joined(member, group[0]))
    }
  }
}

test "a hint is still there after a reload, and isn't counted again" {
  set_time_limit(120s)
  var player = start()
  player.visit(player.find("Itheth"))
  player.tab.click("Hint")
  player.tab.reload()
  expect player.coaching().starts_with("Itheth and Soland share the Ember Range.")
  player.tab.click("Hint")
  expect player.saved().hints_taken == 1
}

test "once the land is let go of, a reload changes nothing that the page says" {
  set_time_limit(5m)
  var player = start(), rng = random.new(1)

  // Half of the land already fits, so that random keys make joins.
  player.set_out(List.filled_by(4, fragment => at(0, [fragment])))
  for _ in 0..8 {
    for _ in 0..5 {
      player.tab.press(["n", "h", "q", "left", "right"][rng.below(5)])
    }

    player.tab.press("escape")
    before = player.tab.screen()
    player.tab.reload()
    player.tab.press("escape")
    expect player.tab.screen() == before
  }

  expect player.saved().hints_taken > 0 and player.saved().resume().joins_made() > 0
}
