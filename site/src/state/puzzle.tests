import test_tabs { wait }
import ../player { start }

with test_tabs

test "a reload keeps the joins, and forgets a move that wasn't finished" {
  set_time_limit(120s)
  var player = start()
  soland = player.poses[player.find("Soland")]
  player.bring(player.find("Itheth"), soland)
  player.tab.pointer_up()
  player.tab.press("escape")
  player.bring(player.find("Umbica"), soland)
  player.tab.reload()
  wait(200ms)
  expect player.tab.is_visible("1 of 7 joins") and player.tab.is_visible("Itheth and Soland")
}

test "a save that can't be read gives the first planet" {
  set_time_limit(120s)
  tab = start().tab
  tab.store(:local, "progress", `{"recipe":{"number":0,"level":"gentle"}}`)
  tab.reload()
  expect tab.is_visible("Planet 1 Classic")
}

test "two tabs play on by themselves, and the last to move is the one that's kept" {
  set_time_limit(120s)
  var early = start(), late = start()
  soland = early.poses[early.find("Soland")]
  early.bring(early.find("Itheth"), soland)
  early.tab.pointer_up()
  expect late.tab.is_visible("0 of 7 joins")
  late.bring(late.find("Umbica"), soland)
  late.tab.pointer_up()
  expect early.tab.is_visible("Itheth and Soland")
  early.tab.reload()
  expect early.tab.is_visible("Umbica and Soland") and early.tab.is_visible("1 of 7 joins")
}

test "a click in a tab that was left open doesn't undo the joins made in another" {
  set_time_limit(120s)
  forgotten = start()
  var player = start()
  player.bring(player.find("Itheth"), player.poses[player.find("Soland")])
  player.tab.pointer_up()
  player.tab.close()

  forgotten.press_at(forgotten.center(forgotten.find("Yaros")))
  forgotten.tab.pointer_up()
  forgotten.tab.reload()
  expect forgotten.tab.is_visible("1 of 7 joins") and forgotten.tab.is_visible("Itheth and Soland")
}
