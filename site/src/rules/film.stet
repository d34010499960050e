// The clock of the film that plays the breakup.
import math { pi }

pub const million_years = 240

// The whole landmass is shown for a while before it cracks.
const opening_seconds = 3.0
const seconds_at_full_speed = 11.0

// `time` runs from 0 at the breakup to 1 today.
pub type Film {
  pub readonly time: F64 = 0.0,
  pub readonly is_playing: Bool = true,
  pause_left: F64 = opening_seconds,
}

pub fn Film.new() -> Film { Film {} }

pub fn Film.is_opening(self) -> Bool { @is_playing and @pause_left > 0.0 }

pub fn Film.million_years_gone(self) -> Int {
  (@time * F64(million_years)).round().to_int_clamped()
}

pub fn Film.date(self) -> Text {
  ago = million_years - @million_years_gone()
  if ago == 0 { "Today" } else { "{ago} million years ago" }
}

pub fn Film.advance(edit self, seconds: F64) {
  if not @is_playing { return }
  if @is_opening() {
    @pause_left -= seconds
    return
  }

  // It starts and ends slowly.
  speed = (0.2 + 0.8 * (pi * @time).sin()) / seconds_at_full_speed
  @time = min(@time + speed * seconds, 1.0)
  @is_playing = @time < 1.0
}

pub fn Film.seek(edit self, million_years_gone: Int) {
  self = Film {
    time: F64(million_years_gone) / F64(million_years),
    is_playing: false,
    pause_left: 0.0,
  }
}

// Pauses or plays. A film that has ended starts again.
pub fn Film.toggle(edit self) {
  if @time == 1.0 { self = Film() } else { @is_playing = not @is_playing }
}

test "the film holds its first frame, ends at today, and can be played again" {
  var film = Film()
  for _ in 0..29 { film.advance(0.1) }
  expect film.date() == "240 million years ago"
  for _ in 0..200 { film.advance(0.1) }
  expect film.date() == "Today" and film.time == 1.0 and not film.is_playing
  film.toggle()
  expect film.time == 0.0 and film.is_playing
}
