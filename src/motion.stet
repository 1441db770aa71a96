// Turns depth and time into whole pixels. After scrolling for a time t, the speed is
//
//   min_speed + (max_speed - min_speed) * (depth / zone width)^2 * min(t / ramp, 1)
//
// A tick earns the area under that curve, so the distance doesn't depend on the frame rate.
import ./geometry { Edge }
import ./pane { Range }
import ./settings { Period, Settings, micropixels }
import ./zone { ZoneDepth }

// A speed in pixels per second, times microseconds, is in millionths of a pixel.
const micropixels_per_pixel = 1_000_000

type Fraction = Int where 0 <= it < micropixels_per_pixel

// One pane's unbroken run of scrolling. Its age stops at the end of the ramp.
pub type Motion {
  age: Period,
  pub readonly leftover: Fraction,
  // The whole pixels that it has earned and not scrolled, since they fell short of a row boundary.
  pub readonly saved: Size,
}

pub fn Motion.new() -> Motion { Motion { age: 0s, leftover: 0, saved: 0 } }

// Returns the whole pixels earned in this time, and keeps the fraction for the next call.
pub fn Motion.advance(edit self, elapsed: Period, depth: ZoneDepth, settings: Settings) -> Size {
  // The speed stays between its limits, and no fraction of a pixel is lost.
  claim settings.min_speed * elapsed.micros()
    <= micropixels(result) + @leftover - old @leftover
    <= settings.max_speed * elapsed.micros()

  age = @age + elapsed
  proof boost_is_gradual(@age, age, settings.ramp)
  boosted = boosted_micros(age, settings.ramp) - boosted_micros(@age, settings.ramp)
  distance = @leftover + settings.min_speed * elapsed.micros() + boost(depth, settings) * boosted
  @age = min(age, settings.ramp)
  @leftover = distance % micropixels_per_pixel
  distance / micropixels_per_pixel
}

// Adds newly earned pixels to those that were saved. Returns as many as a pane can scroll in whole
// rows, and saves the rest.
pub fn Motion.spend(edit self, earned: Size, range: Range, edge: Edge) -> Int {
  available = @saved + earned
  spent = range.whole_rows(edge, available)
  @saved = available - spent
  spent
}

// Returns the speed that this depth adds by the end of the ramp. Squaring the depth leaves most of
// the zone for fine control.
fn boost(depth: ZoneDepth, settings: Settings) -> Int {
  claim 0 <= result <= settings.max_speed - settings.min_speed

  linear = (settings.max_speed - settings.min_speed) * depth.pixels / depth.zone_width
  linear * depth.pixels / depth.zone_width
}

// Returns the time at full boost that would cover as much as the rising boost has by this age.
// Both branches round down, or the tick that crosses between them could pass the top speed.
fn boosted_micros(age: Duration, ramp: Period) -> Int {
  if age < ramp {
    age.micros() * age.micros() / (2 * ramp.micros())
  } else {
    age.micros() - ramp.micros().ceil_div(2)
  }
}

proof fn boost_is_gradual(younger: Duration, older: Duration, ramp: Period) {
  require 0s <= younger <= older

  claim 0
    <= boosted_micros(older, ramp) - boosted_micros(younger, ramp)
    <= older.micros() - younger.micros()
}
