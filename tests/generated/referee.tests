// A model of "How it decides" in README.md, which says what each tick should scroll.
import edgescroll { Axis, Drag, Point, Range, Settings }
import ./screen { Screen, is_stop }

// A press on one pane. It has no age until its wait is over. `saved` is the pixels that it has
// earned toward a row, and `slack` is how far rounding may have put that out.
pub data Push {
  index: Int,
  direction: Int,
  near: Point,
  waited: Duration = 0s,
  age: Duration? = none,
  saved: F64 = 0.0,
  slack: F64 = 0.0,
}

// The panes that are kept going are those that a bar came over, under the pointer, as they
// scrolled.
pub data Hand {
  direction: Int = 0,
  furthest: Int,
  push: Push? = none,
  overshot: List<Int> = [],
  kept_going: List<Int> = [],
}

// `seen` is the screen as it was when it was last looked at.
pub data Referee { settings: Settings, pointer: Point, hands: [Hand; 2], seen: Screen }

// Returns the panes that the pointer could scroll, in order of preference.
fn Referee.choices(self, screen: Screen, axis: Axis) -> List<Int> {
  hand = @hands[Int(axis)]
  screen.over(@pointer, axis) + (hand.overshot + hand.kept_going).sorted().reversed()
}

pub fn Referee.move_to(edit self, screen: Screen, pointer: Point) {
  for axis in Axis.all { @hands[Int(axis)].overshot = @choices(screen, axis) }
  @pointer = pointer
  for axis in Axis.all {
    edit hand = @hands[Int(axis)]
    moved = pointer.along(axis) - hand.furthest
    if moved * hand.direction > 0 or moved.abs() > @settings.jitter {
      hand.direction = moved.sign()
      hand.furthest = pointer.along(axis)
    }
  }

  @look_at(screen)
}

pub fn Referee.look_at(edit self, screen: Screen) {
  for axis in Axis.all {
    kept_going = @kept_going(screen, axis)
    @hands[Int(axis)].kept_going = kept_going
    @hands[Int(axis)].overshot = @hands[Int(axis)].overshot.filter(
      index => @is_just_outside(screen, index, axis) and not kept_going.has(index)
    )
    @hands[Int(axis)].push = @next_push(screen, axis)
  }

  @seen = screen
}

fn Referee.kept_going(self, screen: Screen, axis: Axis) -> List<Int> {
  hand = @hands[Int(axis)]
  var kept_going = copy hand.kept_going
  if hand.push is some(push)
      and push.age is not none
      and push.index < screen.nodes.size
      and not hand.overshot.has(push.index)
      and screen.lost_bars(push.index, axis, push.direction).any(bar => {
        screen.has_grown(bar, @seen) and screen.is_on_strip(bar, @pointer)
      }) {
    kept_going.push_unique(push.index)
  }

  kept_going.filter(
    index => @is_just_outside(screen, index, axis) and screen.is_near(index, @pointer, 0)
  )
}

fn Referee.is_just_outside(self, screen: Screen, index: Int, axis: Axis) -> Bool {
  index < screen.nodes.size
    and screen.is_near(index, @pointer, @settings.reach)
    and screen.is_near_clear(index, @pointer, axis, @settings.reach)
    and not screen.over(@pointer, axis).has(index)
    and not screen.is_over_neighbor(index, @pointer)
    and not screen.is_hidden(index)
}

fn Referee.at_edge(self, screen: Screen, axis: Axis, direction: Int) -> List<Int> {
  @choices(screen, axis)
    .filter(index => screen.is_at_edge(index, @pointer, axis, direction, @settings))
}

fn Referee.with_room(self, screen: Screen, axis: Axis, direction: Int) -> List<Int> {
  @at_edge(screen, axis, direction).filter(index => screen.room(index, axis, direction) > 0)
}

fn Referee.next_push(self, screen: Screen, axis: Axis) -> Push? {
  hand = @hands[Int(axis)]
  if hand.push is some(push)
      and push.age is not none
      and @at_edge(screen, axis, push.direction).has(push.index) {
    able = @with_room(screen, axis, push.direction)
    if able.has(push.index) { return push }
    if able.first() is some(index) {
      return Push { ..push, index, age: 0s, saved: 0.0, slack: 0.0 }
    }
  }

  if hand.direction == 0 { return none }
  begun = @with_room(screen, axis, hand.direction).first()
  if hand.push is some(push)
      and push.age is none
      and (push.direction == hand.direction or begun is none)
      and @with_room(screen, axis, push.direction).first() == push.index
      and Axis.all.all(a => (@pointer.along(a) - push.near.along(a)).abs() <= @settings.wander) {
    return push
  }

  Push { index: try begun, direction: hand.direction, near: @pointer }
}

// Returns the pixels per second that a press is worth, at some age.
fn Referee.speed(self, screen: Screen, axis: Axis, push: Push, age: Duration) -> F64 {
  Settings { min_speed, max_speed, ramp, .. } = @settings
  (first, last) = screen.clear(push.index, axis)
  gap = if push.direction > 0 { last - @pointer.along(axis) } else { @pointer.along(axis) - first }
  zone = min(@settings.zone, (last - first + 1) / 3)
  depth = 1.0 - F64(max(gap, 0)) / F64(zone)
  built = if age < ramp { age.float_seconds() / ramp.float_seconds() } else { 1.0 }
  F64(min_speed) + F64(max_speed - min_speed) * depth * depth * built
}

// Lets time pass a millisecond at a time, and returns the pixels that the press has earned.
fn Referee.advance(edit self, screen: Screen, axis: Axis, elapsed: Duration) -> F64 {
  var push = @hands[Int(axis)].push else return 0.0
  var pixels = 0.0
  may_start = push.direction == @hands[Int(axis)].direction
  if may_start and push.age is none and push.waited == @settings.dwell { push.age = 0s }
  for _ in 0..min(elapsed, @settings.max_tick).ms() {
    if push.age is some(age) {
      pixels += @speed(screen, axis, push, age + 500us) / 1000.0
      push.age = age + 1ms
    } else {
      push.waited = min(push.waited + 1ms, @settings.dwell)
      if may_start and push.waited == @settings.dwell { push.age = 0s }
    }
  }

  @hands[Int(axis)].push = push
  pixels
}

// Checks that a tick has taken a pane to the furthest stop that it had earned, and saves the rest.
fn Push.spend(edit self, earned: F64, by: Int, after: Range, elapsed: Duration) {
  // Under a pixel carries over, the ramp rounds to a microsecond, and a speed rounds twice.
  @slack += 2.0 * elapsed.float_seconds()
  @saved += earned - F64(by * @direction)
  expect by * @direction >= 0 and @saved > -1.01 - @slack
  if after.offset == (if @direction > 0 { after.max } else { after.min }) { return }
  var to_next_stop = 1
  while not is_stop(after, after.offset + to_next_stop * @direction) { to_next_stop += 1 }
  expect @saved < F64(to_next_stop - 1) + 1.01 + @slack

  // A pane with no rows has no whole pixel saved, so each of its ticks is judged alone.
  if after.row_size == 1 { self = Push { ..self, saved: 0.0, slack: 0.0 } }
}

// Checks that a tick scrolls the right pane on each axis at the right speed, and no other.
pub fn Referee.tick(edit self, edit screen: Screen, edit drag: Drag, elapsed: Duration) {
  before = copy screen
  _ = screen.tick(edit drag, @pointer, elapsed)
  for axis in Axis.all {
    earned = @advance(before, axis, elapsed)
    for index in 0..screen.nodes.size {
      by = screen.track(index, axis).range.offset - before.track(index, axis).range.offset
      if edit @hands[Int(axis)].push is some(push)
          and push.index == index
          and push.age is not none {
        push.spend(earned, by, screen.track(index, axis).range, elapsed)
      } else {
        expect by == 0
      }
    }
  }

  @look_at(screen)
}
