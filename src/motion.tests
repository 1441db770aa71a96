fn depth(pixels: Int) -> ZoneDepth { ZoneDepth { pixels, zone_width: 48 } }

test "speed builds with time, up to the top speed" {
  var motion = Motion()
  distances = List.filled_by(4, _ => Int(motion.advance(500ms, depth(48), Settings {})))
  expect distances == [210, 570, 750, 750]
}

test "speed builds with depth" {
  distances = [1, 12, 24, 36, 48].map(pixels => {
    var motion = Motion()
    Int(motion.advance(1s, depth(pixels), Settings { ramp: 0s }))
  })

  expect distances == [60, 150, 420, 870, 1500]
}

test "fractions of a pixel add up" {
  var motion = Motion(), total = 0
  for _ in 0..1000 { total += motion.advance(1ms, depth(1), Settings {}) }
  expect total == 60
}

test "the distance doesn't depend on how the time is cut up" (
  earlier: Period,
  a: Period,
  b: Period,
  at: ZoneDepth,
  settings: Settings,
) {
  var whole = Motion()
  _ = whole.advance(earlier, at, settings)
  var cut = copy whole
  parts = cut.advance(a / 2, at, settings) + cut.advance(b / 2, at, settings)
  expect parts == whole.advance(a / 2 + b / 2, at, settings)
  expect cut == whole
}

test "the speed stays between its limits" (ticks: List<(Period, ZoneDepth)>, settings: Settings) {
  var motion = Motion()
  for (elapsed, at) in ticks {
    pixels = motion.advance(elapsed, at, settings)
    expect pixels >= settings.min_speed * elapsed.micros() / 1_000_000
    expect pixels <= (settings.max_speed * elapsed.micros()).ceil_div(1_000_000)
  }
}

test "the largest settings don't overflow" {
  settings = Settings { min_speed: 2, max_speed: 1_000_000_000, ramp: 10m }
  deepest = ZoneDepth { pixels: 1_000_000_000, zone_width: 1_000_000_000 }
  var motion = Motion()
  expect motion.advance(10m, deepest, settings) == 300_000_000_600
  expect motion.advance(10m, deepest, settings) == 600_000_000_000
}

test "the end of a ramp with an odd number of microseconds doesn't pass the top speed" {
  settings = Settings { min_speed: 1, max_speed: 336_586, ramp: 999_025us }
  var motion = Motion()
  _ = motion.advance(998_026us, depth(48), settings)
  expect motion.advance(518_550us, depth(48), settings) <= 174_537
}
