import test_tabs { css, wait }
import ../planet/lookup { clue_of }
import ../planet/planet { Recipe }
import ../player { start, start_on }
import ../rules/layout { posed }
import ../sphere/outline

with test_tabs

test "the notebook follows a join" {
  set_time_limit(120s)
  var player = start()
  tab = player.tab
  expect tab.texts(css(".tally")) == ["0 of 7 joins"]
  expect tab.texts(css(".landmasses li")) == player.planet.fragments.map(fragment => fragment.name)
  expect tab.texts(css("li:has([aria-label=Trilobites]) > button")) == ["Umbica", "Soland"]
  expect tab.count(css(".matched")) == 0

  player.bring(player.find("Umbica"), player.poses[player.find("Soland")])
  tab.pointer_up()
  expect tab.texts(css(".tally")) == ["1 of 7 joins"]
  expect tab.count(css(".landmasses li")) == 7
  expect tab.texts(css("li:has([aria-label='Seed ferns']) > button"))
    == ["Umbica and Soland", "Fennia"]
  expect tab.count(css(".landmasses [aria-label=Trilobites]")) == 0
  expect tab.texts(css(".matched .title")) == ["Trilobites"]
}

// A tie between landmasses is settled by this order.
test "a landmass is listed where its first continent was, whichever of them stayed still" {
  set_time_limit(120s)
  var player = start()
  (wendis, caldium) = (player.find("Wendis"), player.find("Caldium"))
  player.set_out([posed(player.poses[caldium], [caldium, wendis])])
  player.visit(player.find("Umbica"))
  player.bring(player.find("Umbica"), player.poses[player.find("Soland")])
  player.tab.pointer_up()
  expect player.tab.texts(css(".landmasses li"))
    == ["Wendis and Caldium", "Umbica and Soland", "Yaros", "Itheth", "Fennia", "Kestune"]
}

test "the trilobite bed is drawn in purple on both fragments that the notebook names" {
  set_time_limit(120s)
  player = start()
  bed = clue_of(player.planet, :trilobite)
  for fragment in [player.find("Umbica"), player.find("Soland")] {
    center = player.planet.fragments[fragment].center
    tip = bed.outline.max_by(place => place.dot(center)) else panic("no outline")
    color =
      player.color_at(player.poses[fragment].apply(tip.toward(outline.middle(bed.outline), 0.06)))
    expect color.b > color.r > color.g
  }
}

test "a landmass on the far side is brought round by its name" {
  set_time_limit(120s)
  var player = start()
  fragment = player.fragments().min_by(i => player.depth(i)) else panic("no fragments")
  player.visit(fragment)
  expect player.tab.texts(css("[aria-pressed=true] span")) == [player.name(fragment)]
  expect player.sees_island(fragment)
}

test "a sliver of a clue isn't listed, and the tick doesn't wait for it" {
  set_time_limit(120s)
  var player = start_on(Recipe { number: 32, level: :classic })
  (tab, quilleth, orrune) = (player.tab, player.find("Quilleth"), player.find("Orrune"))
  expect tab.texts(css("li:has([aria-label='Lamp shells']) > button")).sorted()
    == ["Orrune", "Quilleth"]
  expect not tab.texts(css(".matched .title")).has("Lamp shells")

  player.set_out([posed(player.poses[orrune], [quilleth])])
  player.visit(quilleth)
  tab.press("q")
  expect player.coaching() == "Quilleth is now locked to Orrune."
  expect tab.texts(css(".matched .title")).has("Lamp shells")
}
