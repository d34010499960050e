import test_tabs { BrowserTab, wait }
import ../player { globe, start, start_on_map }

with test_tabs

// Only the map reaches this far to the side.
fn shows_map(tab: BrowserTab) -> Bool {
  wait(400ms)
  is_wide = tab.color_at(globe(), 50.0, 376.0).a == 255
  expect tab.name_of(globe()) == if is_wide { "The map" } else { "The globe" }
  is_wide
}

test "the button and M switch, and a reload keeps the view that was last chosen" {
  set_time_limit(120s)
  tab = start().tab
  expect not shows_map(tab)
  tab.click("Show the map")
  expect shows_map(tab)
  tab.reload()
  expect shows_map(tab) and tab.is_visible("Show the globe")
  tab.key_down("m")
  tab.key_repeat("m")
  tab.key_up("m")
  expect not shows_map(tab)
  tab.reload()
  expect not shows_map(tab) and tab.stored(:local, "progress") is none
}

test "a switch either way keeps the same place in the middle, the same way up" {
  set_time_limit(120s)
  var player = start()
  for name in ["Caldium", "Kestune"] {
    player.visit(player.find(name))
    player.tab.press("escape")
    player.switch_view()
    expect player.sees_island(player.find(name))
  }
}

test "a new planet keeps the view, and so does an open tab when another switches" {
  set_time_limit(120s)
  (first, second) = (start().tab, start_on_map().tab)
  expect not shows_map(first) and shows_map(second)
  for tab in [first, second] {
    tab.click("New planet")
    tab.click("Begin")
    expect not shows_map(first) and shows_map(second)
  }

  first.reload()
  expect shows_map(first)
}

test "a saved view that can't be read gives the globe, and a full store doesn't stop a switch" {
  set_time_limit(120s)
  tab = start().tab
  tab.store(:local, "view", `"atlas"`)
  tab.reload()
  expect not shows_map(tab)
  tab.set_storage_full(true)
  tab.press("m")
  expect shows_map(tab)
}
