// Reads the map back from the canvas.
import math { pi }
import test_tabs { wait }
import ../player { Player, globe, room_in, start_on_map }
import ../rules/layout { posed }
import ../sphere/outline { encloses }
import ../sphere/vector { front, up }

with test_tabs

test "Caldium shows in two parts along the top edge, with sea between them" {
  set_time_limit(120s)
  player = start_on_map()
  expect player.sees_land(player.place_at(-0.35, 0.89))
    and player.sees_land(player.place_at(0.2, 0.95))
  expect not player.sees_land(player.place_at(0.0, 0.9))
  outside = player.pixel(-0.6, 0.85)
  expect player.tab.color_at(globe(), outside.x, outside.y).a < 128
}

test "land is drawn just inside its coast, at the very top and bottom and across the edge" {
  set_time_limit(5m)
  var player = start_on_map()
  (yaros, goal) = (player.find("Yaros"), each(up, up * -1.0, front * -1.0, Vector.at(1.2, pi)))
  fragment = player.planet.fragments[yaros]
  (coast, rivers) = (fragment.worn_coast(), fragment.terrain.rivers.flat_map(river => river))

  // The other land is stacked in the middle of the map, which holds the view still.
  player.set_out(player.fragments().map(i => posed(player.pose_at(i, front), [i])))
  view = player.lens.turn.inverse()
  player.poses[yaros] = player.pose_at(yaros, view.apply(goal))
  player.hear_poses()

  carried = player.lens.carrying(player.poses[yaros])
  (lines, name) =
    ((coast + rivers).map(place => carried.spot(place)), carried.spot(fragment.center))
  around = List.filled_by(
    150,
    i => fragment.center.toward(coast[i * coast.size / 150], [0.4, 0.7, 1.3][i % 3]),
  )
  all_over = List.filled_by(100, i => Vector.at((F64(i) / 50.0 - 0.99).asin(), F64(i) * 2.4))
  places = (around + all_over).filter(place => {
    spot = carried.spot(place)
    lines.all(line => (line.x - spot.x).hypot(line.y - spot.y) > 4.0)
      and ((spot.x - name.x).abs() > 45.0 or (spot.y - name.y).abs() > 16.0)
      and carried.reach(spot.x, spot.y) < 0.99
      and player.poses[yaros].apply(place).angle_to(front) > 0.7
  })

  expect places.count(place => encloses(coast, place)) > 20 and places.size > 100
  for place in places {
    expect player.sees_land(player.poses[yaros].apply(place)) == encloses(coast, place)
  }

  expect player.sees_name(yaros)
}

test "the small globe is hidden while the map shows" {
  set_time_limit(120s)
  var player = start_on_map()
  small = Camera { room: room_in(player.tab) }.far_side() else panic("it's hidden")
  expect player.tab.color_at(globe(), small.x, small.y).a == 0
  player.switch_view()
  expect player.tab.color_at(globe(), small.x, small.y).a == 255
}

// How many of some places along a line over the sea are paler than the sea is.
fn count_pale(player: Player, places: [Vector]) -> Int {
  places.count(place => player.color_at(place).r > 70)
}

test "the map shows the equator, and the ring and all three knobs of land on the far side" {
  set_time_limit(120s)
  player = start_on_map()
  player.sharpen()
  fennia = player.find("Fennia")
  dial = player.dial(fennia)
  ring = dial.ring(200).map(place => player.poses[fennia].apply(place))
  wait(400ms)
  bare = count_pale(player, ring)
  player.tap_on_map(-0.86, -0.13)
  wait(400ms)
  expect count_pale(player, ring) > bare + 40
  for knob in dial.ring(3) {
    expect player.color_at(player.poses[fennia].apply(knob)).r > 240
  }

  east = player.place_at(0.7, 0.0).longitude()
  along =
    [0.0, 0.1].map(latitude => List.filled_by(40, i => Vector.at(latitude, east + F64(i) * 0.005)))
  expect 10 < count_pale(player, along[0]) < 35 and count_pale(player, along[1]) == 0
}
