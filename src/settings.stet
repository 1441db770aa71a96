// How edge scrolling feels. The upper limits are what keeps a speed times a time within an Int.

pub type Pixels = Int where 0 <= it <= 1_000_000_000
pub type PixelsPerSecond = Int where 1 <= it <= 1_000_000_000
pub type Period = Duration where 0s <= it <= 10m

pub data Settings {
  // The width of an edge zone. In a small pane it's a third of what's clear.
  zone: Pixels = 48,
  // How far the pointer may go out of a pane and still scroll it.
  reach: Pixels = 64,
  // A move has to be longer than this to count as one toward an edge, or away from it.
  jitter: Pixels = 4,
  // The pointer is only passing until it has stayed within wander of one point in a zone for dwell.
  wander: Pixels = 24,
  dwell: Period = 150ms,
  // Scrolling starts at min_speed, and reaches max_speed after ramp if the pointer is at the edge.
  min_speed: PixelsPerSecond = 60,
  max_speed: PixelsPerSecond = 1500,
  ramp: Period = 1s,
  // A longer tick counts as this long, so that a stalled frame doesn't throw the view.
  max_tick: Period = 100ms,
} where min_speed <= max_speed

// How much of a tick's time counts.
pub spec fn counted_time(elapsed: Duration, settings: Settings) -> Duration {
  max(0s, min(elapsed, settings.max_tick))
}

// A speed in pixels per second, times microseconds, is in millionths of a pixel. Claims convert
// with this, and not with the code's constant, so that one slip can't change both.
pub spec fn micropixels(pixels: Int) -> Int { pixels * 1_000_000 }

// Whether the top speed covers this many pixels in this time, counting a part of one as a whole.
pub spec fn is_within_top_speed(pixels: Int, time: Duration, settings: Settings) -> Bool {
  micropixels(pixels - 1) < settings.max_speed * time.micros()
}
