// A part of the canvas, in pixels.
pub data Rect { left: F64, top: F64, right: F64, bottom: F64 }

pub fn Rect.around(x: F64, y: F64, width: F64, height: F64) -> Rect {
  Rect {
    left: x - width / 2.0,
    top: y - height / 2.0,
    right: x + width / 2.0,
    bottom: y + height / 2.0,
  }
}

pub fn Rect.x(self) -> F64 { (@left + @right) / 2.0 }
pub fn Rect.y(self) -> F64 { (@top + @bottom) / 2.0 }

pub fn Rect.moved(self, across: F64, down: F64) -> Rect {
  Rect { left: @left + across, top: @top + down, right: @right + across, bottom: @bottom + down }
}

pub fn Rect.misses(self, other: Rect) -> Bool {
  @right <= other.left or other.right <= @left or @bottom <= other.top or other.bottom <= @top
}

pub fn Rect.shared_area(self, other: Rect) -> F64 {
  if @misses(other) { return 0.0 }
  (min(@right, other.right) - max(@left, other.left))
    * (min(@bottom, other.bottom) - max(@top, other.top))
}
