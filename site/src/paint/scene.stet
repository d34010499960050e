// Draws one frame.
import browser
import ../planet/planet { Planet }
import ../sphere/camera { Camera }
import ../sphere/lens { Lens }
import ../sphere/rotation { Rotation }
import ./backdrop
import ./land
import ./paths { Pen, disc }

// All that a frame shows, apart from the planet. One that's the same as the last needn't be drawn.
pub data Scene { camera: Camera, poses: List<Rotation> }

pub fn paint(pen: Pen, planet: Planet, scene: Scene) {
  lens = scene.camera.lens()
  pen.line_join = :round
  pen.text_align = :center
  pen.text_baseline = :middle
  backdrop.sky(pen, scene.camera.width, scene.camera.height)
  backdrop.air(pen, lens)

  pen.save()
  pen.clip(disc(lens.x, lens.y, lens.radius), :nonzero)
  backdrop.ocean(pen, lens)
  backdrop.graticule(pen, lens)
  continents(pen, lens, planet, scene)
  backdrop.light(pen, lens)
  pen.restore()
}

fn continents(pen: Pen, globe: Lens, planet: Planet, scene: Scene) {
  for i, fragment in planet.fragments {
    lens = globe.carrying(scene.poses[i])
    coast = fragment.worn_coast()
    if coast.all(place => lens.spot(place).depth < 0.0) { continue }
    shore = paths.shape(lens, coast)
    land.shallows(pen, lens, shore)
    land.ground(pen, shore)
    land.label(pen, lens, fragment)
  }
}
