import test_tabs { BrowserTab, css, wait }
import ../planet/planet { Recipe }
import ../player { Player, start }

with test_tabs

const chosen = Recipe { number: 42, level: :gentle }

fn choose(tab: BrowserTab) -> Player {
  tab.click("New planet")
  tab.click("Gentle: 5 continents")
  tab.type(css("#planet-number"), "42")
  tab.click("Begin")
  Player(tab, chosen)
}

test "a new planet replaces the old one and its hint, and is there after a reload" {
  set_time_limit(120s)
  tab = start().tab
  tab.click(css(".landmasses button", text: "Caldium"))
  tab.click("Hint")
  player = choose(tab)
  expect tab.is_visible("0 of 4 joins") and tab.is_disabled("Spin clockwise")
  expect player.coaching().starts_with("This was all one land.")
  expect player.sees_island(player.nearest_fragment())
  tab.reload()
  expect tab.is_visible("Planet 42 Gentle")
}

test "a bad number can't be begun, and Cancel keeps the game" {
  set_time_limit(120s)
  var player = start()
  tab = player.tab
  player.bring(player.find("Itheth"), player.poses[player.find("Soland")])
  tab.pointer_up()
  tab.click("New planet")
  expect tab.is_visible("Your joins on this planet will be lost.")
  for number in ["", "0", "10000", "x"] {
    tab.type(css("#planet-number"), number)
    expect tab.is_disabled("Begin")
  }

  tab.click("Cancel")
  expect tab.is_visible("Planet 1 Classic") and tab.is_visible("1 of 7 joins")
}

test "a finished game plays its film again on a later visit, until a new planet is chosen" {
  set_time_limit(120s)
  winner = start()
  winner.return_to_finished_game()
  tab = winner.tab
  wait(2s)
  expect tab.is_visible("This is Joragaea.") and tab.is_visible("You took 2 hints.")

  player = choose(tab)
  wait(2s)
  expect tab.count(css(".timeline")) == 0 and player.sees_island(player.nearest_fragment())
}

test "the keys leave the game alone while the help is open" {
  set_time_limit(120s)
  tab = start().tab
  tab.click("How to play")
  tab.press("h")
  tab.click("Back to the globe")
  expect tab.is_disabled("Spin clockwise")
  tab.press("h")
  expect tab.is_enabled("Spin clockwise")
}
