// Runs generated drags over generated panes, beside a plain model of the caller's screen. The model
// only applies the amounts that ticks return, and works out every position afresh.
import edgescroll { Axis, Drag, Pane, Pin, Point, Range, Rect, Settings, Side, Spot }
import random
import ./helpers { at, turned }

// One axis of a pane. Its place is in its parent's content, or in its parent's viewport if it's
// pinned, so scrolling never changes it.
data Track { place: Int, size: Int, range: Range, is_pinned: Bool = false }
data Bar { axis: Axis, direction: Int }
data Node { parent: Int?, tracks: [Track; 2], bar: Bar? = none }
data Screen { nodes: List<Node>, largest_row: Int }

// A test runs with no row sizes, and again with some.
fn any_largest_row() -> Int { each(1, 40) }

fn any_row_size(edit rng: random.Rng, largest_row: Int) -> Int {
  if rng.below(3) == 0 { 1 } else { 1 + rng.below(largest_row) }
}

fn any_track(edit rng: random.Rng, largest_row: Int) -> Track {
  var range = if rng.below(4) == 0 {
    Range {}
  } else {
    Range { min: -rng.below(90), max: rng.below(90) }
  }

  range.row_size = any_row_size(edit rng, largest_row)
  Track { place: rng.below(80) - 20, size: 60 + rng.below(200), range }
}

fn any_bar(edit rng: random.Rng) -> Bar {
  Bar { axis: Axis.all[rng.below(2)], direction: rng.below(2) * 2 - 1 }
}

fn Screen.any_node(self, edit rng: random.Rng, parent: Int?, is_plain: Bool) -> Node {
  tracks = [any_track(edit rng, @largest_row), any_track(edit rng, @largest_row)]
  var node = Node { parent, tracks }
  outer = parent else return node
  if is_plain { return node }
  for edit track in node.tracks { track.is_pinned = rng.below(4) == 0 }
  if rng.below(2) == 0 { return node }

  // A bar is thin, and lies near its edge.
  bar = any_bar(edit rng)
  size = rng.below(60)
  inset = rng.below(30) - 15
  across = @nodes[outer].tracks[Int(bar.axis)].size
  node.tracks[Int(bar.axis)].size = size
  node.tracks[Int(bar.axis)].place = if bar.direction < 0 { inset } else { across - size - inset }
  node.bar = bar
  node
}

// One screen in three starts with no pins or bars.
fn any_screen(edit rng: random.Rng, largest_row: Int) -> Screen {
  is_plain = rng.below(3) == 0
  var screen = Screen { nodes: [], largest_row }
  for index in 0..=rng.below(6) {
    parent: Int? = if index == 0 or rng.below(6) == 0 { none } else { rng.below(index) }
    screen.nodes.push(screen.any_node(edit rng, parent, is_plain))
  }

  screen
}

// Returns a pane's index, an axis, and an offset that the wheel might give it there.
fn any_offset(panes: [Pane], edit rng: random.Rng) -> (Int, Axis, Int) {
  index = rng.below(panes.size)
  axis = Axis.all[rng.below(2)]
  range = panes[index].range(axis)
  (index, axis, range.min + rng.below(range.max - range.min + 1))
}

// Scrolls a pane of the screen as the wheel might, and tells the drag.
fn record_any_offset(edit screen: Screen, edit drag: Drag, edit rng: random.Rng) {
  (index, axis, offset) = any_offset(screen.panes(), edit rng)
  screen.nodes[index].tracks[Int(axis)].range.offset = offset
  drag.set_offset("{index}", axis, offset)
}

fn any_point(edit rng: random.Rng) -> Point { at(rng.below(300) - 40, rng.below(300) - 40) }

// A test runs with the defaults, and again with settings on either side of them.
fn any_settings(edit rng: random.Rng) -> Settings {
  if each(true, false) { return Settings {} }
  min_speed = 20 + rng.below(200)
  Settings {
    zone: rng.below(100),
    reach: rng.below(130),
    jitter: rng.below(12),
    wander: rng.below(50),
    dwell: (1 + rng.below(300)) * 1ms,
    min_speed,
    max_speed: min_speed + rng.below(3000),
    ramp: rng.below(2000) * 1ms,
    max_tick: (20 + rng.below(150)) * 1ms,
  }
}

fn Screen.track(self, index: Int, axis: Axis) -> Track { @nodes[index].tracks[Int(axis)] }

fn Screen.chain(self, index: Int?) -> List<Int> {
  inner = index else return []
  [inner] + @chain(@nodes[inner].parent)
}

// Returns a pane, and each one whose scrolling slides it.
fn Screen.movers(self, index: Int, axis: Axis) -> List<Int> {
  [index] + @chain(index).filter_map(inner => {
    if @track(inner, axis).is_pinned or @nodes[inner].bar?.axis == axis {
      none
    } else {
      @nodes[inner].parent
    }
  })
}

fn Screen.content_origin(self, index: Int, axis: Axis) -> Int {
  @chain(index).sum(outer => @track(outer, axis).place)
    - @movers(index, axis).sum(outer => @track(outer, axis).range.offset)
}

fn Screen.start(self, index: Int, axis: Axis) -> Int {
  @content_origin(index, axis) + @track(index, axis).range.offset
}

fn Screen.content_point(self, index: Int, pointer: Point) -> Point {
  at(pointer.x - @content_origin(index, :x), pointer.y - @content_origin(index, :y))
}

// Returns the first and last pixels of a pane that can be seen.
fn Screen.visible(self, index: Int, axis: Axis) -> (Int, Int) {
  var first = Int.min_value(), last = Int.max_value()
  for outer in @chain(index) {
    first = max(first, @start(outer, axis))
    last = min(last, @start(outer, axis) + @track(outer, axis).size - 1)
  }

  (first, last)
}

fn Screen.is_near(self, index: Int, pointer: Point, reach: Int) -> Bool {
  Axis.all.all(axis => {
    (first, last) = @visible(index, axis)
    first <= last and first - reach <= pointer.along(axis) <= last + reach
  })
}

// Returns the bars on one axis that can be seen, and that belong to one of these panes.
fn Screen.bars(self, parents: [Int], axis: Axis, direction: Int) -> List<Int> {
  List.filled_by(@nodes.size, index => Int(index)).filter(index => {
    @nodes[index].bar == Bar { axis, direction }
      and parents.any(outer => outer == @nodes[index].parent)
      and Axis.all.all(along => @visible(index, along).0 <= @visible(index, along).1)
  })
}

// Whether one pane is listed after another, and can be seen on some pixel that the other would be.
fn Screen.is_in_front_of(self, front: Int, back: Int) -> Bool {
  front > back and Axis.all.all(axis => {
    max(@visible(front, axis).0, @visible(back, axis).0)
      <= min(@visible(front, axis).1, @visible(back, axis).1)
  })
}

// Whether all that's visible of a pane is behind a single one that isn't inside it.
fn Screen.is_hidden(self, index: Int) -> Bool {
  for other in index + 1..@nodes.size {
    is_as_large = Axis.all.all(axis => {
      @visible(other, axis).0 <= @visible(index, axis).0
        and @visible(index, axis).1 <= @visible(other, axis).1
    })

    if is_as_large and not @chain(other).has(index) { return true }
  }

  false
}

// Returns the bars whose strips a pane loses at one edge.
fn Screen.lost_bars(self, index: Int, axis: Axis, direction: Int) -> List<Int> {
  @bars(@movers(index, axis), axis, direction) + @chain(index).flat_map(outer => {
    @bars(@chain(@nodes[outer].parent).first_items(1), axis, direction)
      .filter(bar => @is_in_front_of(bar, outer))
  })
}

// Returns the first and last pixels of a pane's clear part.
fn Screen.clear(self, index: Int, axis: Axis) -> (Int, Int) {
  var first = @visible(index, axis).0, last = @visible(index, axis).1
  for bar in @lost_bars(index, axis, -1) { first = max(first, @visible(bar, axis).1 + 1) }
  for bar in @lost_bars(index, axis, 1) { last = min(last, @visible(bar, axis).0 - 1) }
  (first, last)
}

fn Screen.is_near_clear(self, index: Int, pointer: Point, axis: Axis, reach: Int) -> Bool {
  (first, last) = @clear(index, axis)
  first <= last and first - reach <= pointer.along(axis) <= last + reach
}

// Returns the panes that the pointer is over and in the clear part of, from the inside out.
fn Screen.over(self, pointer: Point, axis: Axis) -> List<Int> {
  @chain(@front(pointer)).filter(index => @is_near_clear(index, pointer, axis, 0))
}

fn Screen.is_over_neighbor(self, index: Int, pointer: Point) -> Bool {
  front = @front(pointer) else return false
  around = @chain(index)
  is_on_bar = @chain(front).any(bar => {
    @nodes[bar].bar is not none
      and not around.has(bar)
      and around.any(outer => outer == @nodes[bar].parent)
  })

  not around.has(front) and not @chain(front).has(index) and not is_on_bar
}

fn Screen.front(self, pointer: Point) -> Int? {
  for index in reverse 0..@nodes.size {
    if @is_near(index, pointer, 0) { return index }
  }

  none
}

fn Screen.is_at_edge(
  self,
  index: Int,
  pointer: Point,
  axis: Axis,
  direction: Int,
  settings: Settings,
) -> Bool {
  (first, last) = @clear(index, axis)
  gap = if direction > 0 { last - pointer.along(axis) } else { pointer.along(axis) - first }
  zone = min(settings.zone, (last - first + 1) / 3)
  @is_near(index, pointer, settings.reach)
    and @is_near_clear(index, pointer, axis, settings.reach)
    and zone > 0
    and gap < zone
}

fn Screen.panes(self) -> List<Pane> {
  List.filled_by(@nodes.size, index => {
    [x, y] = @nodes[index].tracks
    rect = Rect { left: @start(index, :x), top: @start(index, :y), width: x.size, height: y.size }
    parent = @nodes[index].parent.map(outer => "{outer}")
    pins: List<Pin?> = [none, :x, :y, :both]
    pin = pins[Int(x.is_pinned) + 2 * Int(y.is_pinned)]
    sides = [[Side.left, Side.right], [Side.top, Side.bottom]]
    bar = @nodes[index].bar.map(at => sides[Int(at.axis)][Int(at.direction > 0)])
    Pane { id: "{index}", parent, rect, x: x.range, y: y.range, pin, bar }
  })
}

// Whether a scroll may end at this offset.
fn is_stop(range: Range, offset: Int) -> Bool {
  offset % range.row_size == 0 or offset == range.min or offset == range.max
}

// Applies a tick, checks it, and returns whether anything scrolled.
fn Screen.tick(edit self, edit drag: Drag, pointer: Point, elapsed: Duration) -> Bool {
  before = copy self
  settings = drag.settings
  step = drag.tick(elapsed)
  for (axis, reported) in [(Axis.x, step.x), (Axis.y, step.y)] {
    scroll = reported else continue
    index = scroll.pane.to_int() else panic("every id is a number")
    expect before.is_at_edge(index, pointer, axis, scroll.by, settings)

    // A hidden pane only scrolls if the pointer is on something of it that's in front.
    expect not before.is_hidden(index) or before.over(pointer, axis).has(index)
    most_saved = @largest_row - 1
    expect scroll.by.abs()
      <= most_saved + (settings.max_speed * min(elapsed, settings.max_tick).ms()).ceil_div(1000)
    edit range = @nodes[index].tracks[Int(axis)].range
    range.offset += scroll.by
    expect range.min <= range.offset <= range.max and range.offset == scroll.offset
    expect is_stop(range, range.offset)
  }

  expect drag.panes() == @panes()
  for index in 0..@nodes.size {
    expect drag.content_point("{index}") == @content_point(index, pointer)
  }

  expect step.spot
    == @front(pointer).map(index => Spot { pane: "{index}", point: @content_point(index, pointer) })
  step.x is not none or step.y is not none
}

test "the drag and the screen agree, whatever happens" (seed: u64) {
  var rng = random.new(seed)
  settings = any_settings(edit rng)
  var screen = any_screen(edit rng, any_largest_row()), pointer = any_point(edit rng)
  var drag = Drag(screen.panes(), pointer, settings)
  for _ in 0..12 {
    match rng.below(8) {
      0 => {
        screen = any_screen(edit rng, screen.largest_row)
        drag.set_panes(screen.panes())
      }
      1 => record_any_offset(edit screen, edit drag, edit rng)
      else => {
        pointer = any_point(edit rng)
        drag.move_to(pointer)
      }
    }

    for _ in 0..rng.below(10) { _ = screen.tick(edit drag, pointer, rng.below(130) * 1ms) }
  }
}

test "a pointer that never lingers scrolls nothing" (seed: u64) {
  var rng = random.new(seed)
  settings = any_settings(edit rng)
  var screen = any_screen(edit rng, any_largest_row()), pointer = any_point(edit rng)
  var drag = Drag(screen.panes(), pointer, settings)
  for _ in 0..20 {
    next = any_point(edit rng)
    if max((next.x - pointer.x).abs(), (next.y - pointer.y).abs()) <= settings.wander { continue }
    pointer = next
    drag.move_to(pointer)
    first = settings.dwell * 2 / 3
    expect not screen.tick(edit drag, pointer, first)
    expect not screen.tick(edit drag, pointer, settings.dwell - first - 1us)
  }
}

test "a press only comes to rest when every pane at that edge is at its end" (seed: u64) {
  var rng = random.new(seed)
  settings = any_settings(edit rng)
  var screen = any_screen(edit rng, any_largest_row())
  pointer = any_point(edit rng)
  direction = at(rng.below(2) * 2 - 1, rng.below(2) * 2 - 1)
  move = settings.jitter + 1
  start = at(pointer.x - move * direction.x, pointer.y - move * direction.y)
  var drag = Drag(screen.panes(), start, settings)
  drag.move_to(pointer)
  frame = settings.max_tick
  var quiet = 0s
  while quiet <= settings.dwell + screen.largest_row * 1s / settings.min_speed {
    quiet = if screen.tick(edit drag, pointer, frame) { 0s } else { quiet + frame }
  }

  for axis in Axis.all {
    for index in screen.over(pointer, axis) {
      if not screen.is_at_edge(index, pointer, axis, direction.along(axis), settings) { continue }
      range = screen.track(index, axis).range
      expect range.offset == if direction.along(axis) > 0 { range.max } else { range.min }
    }
  }
}

// Swaps x and y, and puts some panes that can't be seen at the back, so that the indexes change.
fn disguised(panes: [Pane], edit rng: random.Rng) -> List<Pane> {
  rect = Rect { left: 0, top: 0, width: 0, height: 0 }
  List.filled_by(rng.below(3), n => Pane { id: "unseen {n}", rect }) + turned(:x, panes)
}

test "a drag does the same on the other axis, wherever its panes are in the list" (seed: u64) {
  var rng = random.new(seed)
  settings = any_settings(edit rng)
  var pointer = any_point(edit rng)
  largest_row = any_largest_row()
  var drag = Drag(any_screen(edit rng, largest_row).panes(), pointer, settings)
  var twin = Drag(disguised(drag.panes(), edit rng), at(pointer.y, pointer.x), settings)
  for _ in 0..30 {
    match rng.below(8) {
      0 => {
        drag.set_panes(any_screen(edit rng, largest_row).panes())
        twin.set_panes(disguised(drag.panes(), edit rng))
      }
      1 | 2 => twin.set_panes(disguised(drag.panes(), edit rng))
      3 => {
        (index, axis, offset) = any_offset(drag.panes(), edit rng)
        id = drag.panes()[index].id
        drag.set_offset(id, axis, offset)
        twin.set_offset(id, if axis is :x { :y } else { :x }, offset)
      }
      else => {
        furthest = [6, 30, 100][rng.below(3)]
        pointer.x = (pointer.x + rng.below(2 * furthest + 1) - furthest).clamp(-40, 260)
        pointer.y = (pointer.y + rng.below(2 * furthest + 1) - furthest).clamp(-40, 260)
        drag.move_to(pointer)
        twin.move_to(at(pointer.y, pointer.x))
      }
    }

    for _ in 0..rng.below(5) {
      elapsed = rng.below(200) * 1ms
      step = drag.tick(elapsed)
      mirrored = twin.tick(elapsed)
      expect step.x == mirrored.y and step.y == mirrored.x
      expect step.spot
        == mirrored.spot.map(spot => Spot { ..spot, point: at(spot.point.y, spot.point.x) })
    }
  }
}

// The rest follows "How it decides" in README.md, to say what each tick should scroll.

// A press on one pane. It has no age until its wait is over. `saved` is the pixels that it has
// earned toward a row, and `slack` is how far rounding may have put that out.
data Push {
  index: Int,
  direction: Int,
  near: Point,
  waited: Duration = 0s,
  age: Duration? = none,
  saved: F64 = 0.0,
  slack: F64 = 0.0,
}

// The panes that are kept going are those that a bar came over, under the pointer, as they
// scrolled.
data Hand {
  direction: Int = 0,
  furthest: Int,
  push: Push? = none,
  overshot: List<Int> = [],
  kept_going: List<Int> = [],
}

// `seen` is the screen as it was when it was last looked at.
data Referee { settings: Settings, pointer: Point, hands: [Hand; 2], seen: Screen }

// Returns the panes that the pointer could scroll, in order of preference.
fn Referee.choices(self, screen: Screen, axis: Axis) -> List<Int> {
  hand = @hands[Int(axis)]
  screen.over(@pointer, axis) + (hand.overshot + hand.kept_going).sorted().reversed()
}

fn Referee.move_to(edit self, screen: Screen, pointer: Point) {
  for axis in Axis.all { @hands[Int(axis)].overshot = @choices(screen, axis) }
  @pointer = pointer
  for axis in Axis.all {
    edit hand = @hands[Int(axis)]
    moved = pointer.along(axis) - hand.furthest
    if moved * hand.direction > 0 or moved.abs() > @settings.jitter {
      hand.direction = moved.sign()
      hand.furthest = pointer.along(axis)
    }
  }

  @look_at(screen)
}

fn Referee.look_at(edit self, screen: Screen) {
  for axis in Axis.all {
    kept_going = @kept_going(screen, axis)
    @hands[Int(axis)].kept_going = kept_going
    @hands[Int(axis)].overshot = @hands[Int(axis)].overshot.filter(
      index => @is_just_outside(screen, index, axis) and not kept_going.has(index)
    )
    @hands[Int(axis)].push = @next_push(screen, axis)
  }

  @seen = screen
}

fn Referee.kept_going(self, screen: Screen, axis: Axis) -> List<Int> {
  hand = @hands[Int(axis)]
  var kept_going = copy hand.kept_going
  if hand.push is some(push)
      and push.age is not none
      and push.index < screen.nodes.size
      and not hand.overshot.has(push.index)
      and screen.lost_bars(push.index, axis, push.direction).any(bar => {
        screen.has_grown(bar, @seen) and screen.is_on_strip(bar, @pointer)
      }) {
    kept_going.push_unique(push.index)
  }

  kept_going.filter(
    index => @is_just_outside(screen, index, axis) and screen.is_near(index, @pointer, 0)
  )
}

// Returns how far in from its parent's edge a bar goes, or 0 if it can't be seen.
fn Screen.strip_depth(self, index: Int) -> Int {
  Bar { axis, direction } = @nodes[index].bar else panic("it's a bar")
  parent = @nodes[index].parent else panic("a bar has a parent")
  if not @bars([parent], axis, direction).has(index) { return 0 }
  first = @start(parent, axis)
  last = first + @track(parent, axis).size - 1
  if direction < 0 {
    @visible(index, axis).1 - first + 1
  } else {
    last - @visible(index, axis).0 + 1
  }
}

fn Screen.has_grown(self, index: Int, before: Screen) -> Bool {
  earlier = before.nodes.get(index) else return true
  earlier.bar != @nodes[index].bar
    or earlier.parent != @nodes[index].parent
    or before.strip_depth(index) < @strip_depth(index)
}

fn Screen.is_on_strip(self, index: Int, pointer: Point) -> Bool {
  Bar { axis, direction } = @nodes[index].bar else panic("it's a bar")
  (first, last) = @visible(index, axis)
  if direction < 0 { pointer.along(axis) <= last } else { pointer.along(axis) >= first }
}

fn Referee.is_just_outside(self, screen: Screen, index: Int, axis: Axis) -> Bool {
  index < screen.nodes.size
    and screen.is_near(index, @pointer, @settings.reach)
    and screen.is_near_clear(index, @pointer, axis, @settings.reach)
    and not screen.over(@pointer, axis).has(index)
    and not screen.is_over_neighbor(index, @pointer)
    and not screen.is_hidden(index)
}

fn Referee.at_edge(self, screen: Screen, axis: Axis, direction: Int) -> List<Int> {
  @choices(screen, axis)
    .filter(index => screen.is_at_edge(index, @pointer, axis, direction, @settings))
}

fn Referee.with_room(self, screen: Screen, axis: Axis, direction: Int) -> List<Int> {
  @at_edge(screen, axis, direction).filter(index => screen.room(index, axis, direction) > 0)
}

fn Screen.room(self, index: Int, axis: Axis, direction: Int) -> Int {
  range = @track(index, axis).range
  if direction > 0 { range.max - range.offset } else { range.offset - range.min }
}

fn Referee.next_push(self, screen: Screen, axis: Axis) -> Push? {
  hand = @hands[Int(axis)]
  if hand.push is some(push)
      and push.age is not none
      and @at_edge(screen, axis, push.direction).has(push.index) {
    able = @with_room(screen, axis, push.direction)
    if able.has(push.index) { return push }
    if able.first() is some(index) {
      return Push { ..push, index, age: 0s, saved: 0.0, slack: 0.0 }
    }
  }

  if hand.direction == 0 { return none }
  begun = @with_room(screen, axis, hand.direction).first()
  if hand.push is some(push)
      and push.age is none
      and (push.direction == hand.direction or begun is none)
      and @with_room(screen, axis, push.direction).first() == push.index
      and Axis.all.all(a => (@pointer.along(a) - push.near.along(a)).abs() <= @settings.wander) {
    return push
  }

  Push { index: try begun, direction: hand.direction, near: @pointer }
}

// Returns the pixels per second that a press is worth, at some age.
fn Referee.speed(self, screen: Screen, axis: Axis, push: Push, age: Duration) -> F64 {
  Settings { min_speed, max_speed, ramp, .. } = @settings
  (first, last) = screen.clear(push.index, axis)
  gap = if push.direction > 0 { last - @pointer.along(axis) } else { @pointer.along(axis) - first }
  zone = min(@settings.zone, (last - first + 1) / 3)
  depth = 1.0 - F64(max(gap, 0)) / F64(zone)
  built = if age < ramp { age.float_seconds() / ramp.float_seconds() } else { 1.0 }
  F64(min_speed) + F64(max_speed - min_speed) * depth * depth * built
}

// Lets time pass a millisecond at a time, and returns the pixels that the press has earned.
fn Referee.advance(edit self, screen: Screen, axis: Axis, elapsed: Duration) -> F64 {
  var push = @hands[Int(axis)].push else return 0.0
  var pixels = 0.0
  may_start = push.direction == @hands[Int(axis)].direction
  if may_start and push.age is none and push.waited == @settings.dwell { push.age = 0s }
  for _ in 0..min(elapsed, @settings.max_tick).ms() {
    if push.age is some(age) {
      pixels += @speed(screen, axis, push, age + 500us) / 1000.0
      push.age = age + 1ms
    } else {
      push.waited = min(push.waited + 1ms, @settings.dwell)
      if may_start and push.waited == @settings.dwell { push.age = 0s }
    }
  }

  @hands[Int(axis)].push = push
  pixels
}

// Checks that a tick has taken a pane to the furthest stop that it had earned, and saves the rest.
fn Push.spend(edit self, earned: F64, by: Int, after: Range, elapsed: Duration) {
  // Under a pixel carries over, the ramp rounds to a microsecond, and a speed rounds twice.
  @slack += 2.0 * elapsed.float_seconds()
  @saved += earned - F64(by * @direction)
  expect by * @direction >= 0 and @saved > -1.01 - @slack
  if after.offset == (if @direction > 0 { after.max } else { after.min }) { return }
  var to_next_stop = 1
  while not is_stop(after, after.offset + to_next_stop * @direction) { to_next_stop += 1 }
  expect @saved < F64(to_next_stop - 1) + 1.01 + @slack

  // A pane with no rows has no whole pixel saved, so each of its ticks is judged alone.
  if after.row_size == 1 { self = Push { ..self, saved: 0.0, slack: 0.0 } }
}

// Checks that a tick scrolls the right pane on each axis at the right speed, and no other.
fn Referee.tick(edit self, edit screen: Screen, edit drag: Drag, elapsed: Duration) {
  before = copy screen
  _ = screen.tick(edit drag, @pointer, elapsed)
  for axis in Axis.all {
    earned = @advance(before, axis, elapsed)
    for index in 0..screen.nodes.size {
      by = screen.track(index, axis).range.offset - before.track(index, axis).range.offset
      if edit @hands[Int(axis)].push is some(push)
          and push.index == index
          and push.age is not none {
        push.spend(earned, by, screen.track(index, axis).range, elapsed)
      } else {
        expect by == 0
      }
    }
  }

  @look_at(screen)
}

// Makes one small change to a pane, of a kind that an app might make in the middle of a drag.
fn Screen.alter(edit self, edit rng: random.Rng) {
  index = rng.below(@nodes.size)
  axis = rng.below(2)
  match rng.below(9) {
    0 => @nodes[index].tracks[axis].place += rng.below(61) - 30
    1 => @nodes[index].tracks[axis].size =
      max(@nodes[index].tracks[axis].size + rng.below(61) - 30, 0)
    2 => @nodes[index].tracks[axis].range.max += rng.below(200)
    3 => @nodes.truncate(max(@nodes.size - 1, 1))
    4 => @nodes.push(@any_node(edit rng, index, false))
    5 => @nodes[index].tracks[axis].is_pinned =
      @nodes[index].parent is not none and rng.below(2) == 0
    6 => @nodes[index].bar = if @nodes[index].parent is none or rng.below(2) == 0 {
      none
    } else {
      any_bar(edit rng)
    }
    7 => @nodes[index].tracks[axis].range.row_size = any_row_size(edit rng, @largest_row)
    else => {
      // It gets another parent, and stays where it is on the screen.
      before = copy self
      @nodes[index].parent = Size.of(rng.below(index + 1) - 1).map(outer => Int(outer))
      if @nodes[index].parent is none { @nodes[index].bar = none }
      for along in Axis.all {
        if @nodes[index].parent is none { @nodes[index].tracks[Int(along)].is_pinned = false }
        @nodes[index].tracks[Int(along)].place += before.start(index, along) - @start(index, along)
      }
    }
  }
}

// Brings a bar to the edge that's being pressed, on that pane or one around it.
fn Screen.add_bar(edit self, edit rng: random.Rng, referee: Referee) {
  axis = Axis.all[rng.below(2)]
  push = referee.hands[Int(axis)].push else return
  around = @chain(push.index)
  parent = if rng.below(2) == 0 { push.index } else { around[rng.below(around.size)] }
  var tracks = copy @nodes[parent].tracks
  for edit across in tracks {
    across = Track { place: 0, size: across.size, range: Range {}, is_pinned: true }
  }

  edit track = tracks[Int(axis)]
  size = rng.below(70)
  if push.direction > 0 { track.place = track.size - size }
  track.size = size
  @nodes.push(Node { parent, tracks, bar: Bar { axis, direction: push.direction } })
}

// Puts a dialog in front of a pane, with any parent or none. It may miss by a pixel on any side.
fn Screen.add_dialog(edit self, edit rng: random.Rng, referee: Referee) {
  index = referee.hands[rng.below(2)].push?.index else rng.below(@nodes.size)
  parent: Int? = if rng.below(2) == 0 { none } else { rng.below(@nodes.size) }
  blank = Track { place: 0, size: 0, range: Range {} }
  @nodes.push(Node { parent, tracks: [blank, blank] })
  dialog = @nodes.size - 1
  for axis in Axis.all {
    margins = [-1, 0, 0, 0, 0, 0, 1, 30]
    first = @visible(index, axis).0 - margins[rng.below(8)]
    last = @visible(index, axis).1 + margins[rng.below(8)]
    place = first - @start(dialog, axis)
    @nodes[dialog].tracks[Int(axis)] = Track { ..blank, place, size: max(last - first + 1, 0) }
  }
}

// Returns a point in or near an edge or a corner of a pane, or of its clear part.
fn Screen.any_edge(self, edit rng: random.Rng) -> Point {
  index = rng.below(@nodes.size)
  places = Axis.all.map(axis => {
    (first, last) = if rng.below(3) == 0 { @visible(index, axis) } else { @clear(index, axis) }
    [first, (first + last) / 2, last][rng.below(3)] + rng.below(41) - 20
  })

  at(places[0], places[1])
}

test "each tick scrolls what the README says, whatever happens" (seed: u64) {
  var rng = random.new(seed)
  settings = any_settings(edit rng)
  var screen = any_screen(edit rng, any_largest_row())
  pointer = screen.any_edge(edit rng)
  var drag = Drag(screen.panes(), pointer, settings)
  var referee = Referee {
    settings,
    pointer,
    hands: [Hand { furthest: pointer.x }, Hand { furthest: pointer.y }],
    seen: screen,
  }

  for _ in 0..70 {
    match rng.below(8) {
      0 | 1 => {
        screen.alter(edit rng)
        drag.set_panes(screen.panes())
      }
      2 => record_any_offset(edit screen, edit drag, edit rng)
      3 => {
        screen.add_bar(edit rng, referee)
        drag.set_panes(screen.panes())
      }
      4 => {
        screen.add_dialog(edit rng, referee)
        drag.set_panes(screen.panes())
        referee.look_at(screen)
        for _ in 0..rng.below(3) { referee.tick(edit screen, edit drag, rng.below(130) * 1ms) }

        // Most are closed again, or there would soon be little left to scroll.
        if rng.below(4) > 0 { screen.nodes.truncate(screen.nodes.size - 1) }
        drag.set_panes(screen.panes())
      }
      else => {
        nudged = at(referee.pointer.x + rng.below(13) - 6, referee.pointer.y + rng.below(13) - 6)
        referee.move_to(screen, if rng.below(2) == 0 { nudged } else { screen.any_edge(edit rng) })
        drag.move_to(referee.pointer)
      }
    }

    referee.look_at(screen)
    for _ in 0..rng.below(4) { referee.tick(edit screen, edit drag, rng.below(130) * 1ms) }
  }
}
