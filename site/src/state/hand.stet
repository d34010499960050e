// Works out what the pointers on the globe are doing.
import extra/gestures
import ./viewpoint

var pointers = gestures.Pointers.new()
var flick = gestures.Flick.new()

pub fn press(event: PointerEvent) {
  if event.button != 0 { return }
  @pointers.press(event)
  @flick = gestures.Flick.new()
  viewpoint.set_course(:still)
}

pub fn move(event: PointerEvent) {
  motion = @pointers.move(event) else return
  @flick.add(motion, event.time_stamp)
  viewpoint.roll(motion.dx, motion.dy)
  viewpoint.zoom_by(motion.scale)
}

pub fn lift(event: PointerEvent) {
  @pointers.lift(event)
  if @flick.speed(event.time_stamp) is some((across, down)) {
    viewpoint.set_course(:coasting(across * 1000.0, down * 1000.0))
  }
}

pub fn cancel(event: PointerEvent) { @pointers.cancel(event) }

pub fn wheel(event: PointerEvent) {
  viewpoint.zoom_by(gestures.wheel(event, always_zooms: true).scale)
}
