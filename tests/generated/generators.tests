// Random screens, settings and points, and random changes to a screen in the middle of a drag.
import edgescroll { Axis, Drag, Pane, Point, Range, Settings }
import random
import ../helpers { at }
import ./referee { Referee }
import ./screen { Bar, Node, Screen, Track }

// A test runs with no row sizes, and again with some.
pub fn any_largest_row() -> Int { each(1, 40) }

fn any_row_size(edit rng: random.Rng, largest_row: Int) -> Int {
  if rng.below(3) == 0 { 1 } else { 1 + rng.below(largest_row) }
}

fn any_track(edit rng: random.Rng, largest_row: Int) -> Track {
  var range = if rng.below(4) == 0 {
    Range {}
  } else {
    Range { min: -rng.below(90), max: rng.below(90) }
  }

  range.row_size = any_row_size(edit rng, largest_row)
  Track { place: rng.below(80) - 20, size: 60 + rng.below(200), range }
}

fn any_bar(edit rng: random.Rng) -> Bar {
  Bar { axis: Axis.all[rng.below(2)], direction: rng.below(2) * 2 - 1 }
}

fn any_node(screen: Screen, edit rng: random.Rng, parent: Int?, is_plain: Bool) -> Node {
  tracks = [any_track(edit rng, screen.largest_row), any_track(edit rng, screen.largest_row)]
  var node = Node { parent, tracks }
  outer = parent else return node
  if is_plain { return node }
  for edit track in node.tracks { track.is_pinned = rng.below(4) == 0 }
  if rng.below(2) == 0 { return node }

  // A bar is thin, and lies near its edge.
  bar = any_bar(edit rng)
  size = rng.below(60)
  inset = rng.below(30) - 15
  across = screen.nodes[outer].tracks[Int(bar.axis)].size
  node.tracks[Int(bar.axis)].size = size
  node.tracks[Int(bar.axis)].place = if bar.direction < 0 { inset } else { across - size - inset }
  node.bar = bar
  node
}

// One screen in three starts with no pins or bars.
pub fn any_screen(edit rng: random.Rng, largest_row: Int) -> Screen {
  is_plain = rng.below(3) == 0
  var screen = Screen { nodes: [], largest_row }
  for index in 0..=rng.below(6) {
    parent: Int? = if index == 0 or rng.below(6) == 0 { none } else { rng.below(index) }
    screen.nodes.push(any_node(screen, edit rng, parent, is_plain))
  }

  screen
}

// Returns a pane's index, an axis, and an offset that the wheel might give it there.
pub fn any_offset(panes: [Pane], edit rng: random.Rng) -> (Int, Axis, Int) {
  index = rng.below(panes.size)
  axis = Axis.all[rng.below(2)]
  range = panes[index].range(axis)
  (index, axis, range.min + rng.below(range.max - range.min + 1))
}

// Scrolls a pane of the screen as the wheel might, and tells the drag.
pub fn record_any_offset(edit screen: Screen, edit drag: Drag, edit rng: random.Rng) {
  (index, axis, offset) = any_offset(screen.panes(), edit rng)
  screen.nodes[index].tracks[Int(axis)].range.offset = offset
  drag.set_offset("{index}", axis, offset)
}

pub fn any_point(edit rng: random.Rng) -> Point { at(rng.below(300) - 40, rng.below(300) - 40) }

// A test runs with the defaults, and again with settings on either side of them.
pub fn any_settings(edit rng: random.Rng) -> Settings {
  if each(true, false) { return Settings {} }
  min_speed = 20 + rng.below(200)
  Settings {
    zone: rng.below(100),
    reach: rng.below(130),
    jitter: rng.below(12),
    wander: rng.below(50),
    dwell: (1 + rng.below(300)) * 1ms,
    min_speed,
    max_speed: min_speed + rng.below(3000),
    ramp: rng.below(2000) * 1ms,
    max_tick: (20 + rng.below(150)) * 1ms,
  }
}

// Makes one small change to a pane, of a kind that an app might make in the middle of a drag.
pub fn alter(edit screen: Screen, edit rng: random.Rng) {
  index = rng.below(screen.nodes.size)
  axis = rng.below(2)
  match rng.below(9) {
    0 => screen.nodes[index].tracks[axis].place += rng.below(61) - 30
    1 => screen.nodes[index].tracks[axis].size =
      max(screen.nodes[index].tracks[axis].size + rng.below(61) - 30, 0)
    2 => screen.nodes[index].tracks[axis].range.max += rng.below(200)
    3 => screen.nodes.truncate(max(screen.nodes.size - 1, 1))
    4 => screen.nodes.push(any_node(screen, edit rng, index, false))
    5 => screen.nodes[index].tracks[axis].is_pinned =
      screen.nodes[index].parent is not none and rng.below(2) == 0
    6 => screen.nodes[index].bar = if screen.nodes[index].parent is none or rng.below(2) == 0 {
      none
    } else {
      any_bar(edit rng)
    }
    7 => screen.nodes[index].tracks[axis].range.row_size =
      any_row_size(edit rng, screen.largest_row)
    else => {
      // It gets another parent, and stays where it is on the screen.
      before = copy screen
      screen.nodes[index].parent = Size.of(rng.below(index + 1) - 1).map(outer => Int(outer))
      if screen.nodes[index].parent is none { screen.nodes[index].bar = none }
      for along in Axis.all {
        if screen.nodes[index].parent is none {
          screen.nodes[index].tracks[Int(along)].is_pinned = false
        }

        screen.nodes[index].tracks[Int(along)].place += before.start(index, along)
          - screen.start(index, along)
      }
    }
  }
}

// Brings a bar to the edge that's being pressed, on that pane or one around it.
pub fn add_bar(edit screen: Screen, edit rng: random.Rng, referee: Referee) {
  axis = Axis.all[rng.below(2)]
  push = referee.hands[Int(axis)].push else return
  around = screen.chain(push.index)
  parent = if rng.below(2) == 0 { push.index } else { around[rng.below(around.size)] }
  var tracks = copy screen.nodes[parent].tracks
  for edit across in tracks {
    across = Track { place: 0, size: across.size, range: Range {}, is_pinned: true }
  }

  edit track = tracks[Int(axis)]
  size = rng.below(70)
  if push.direction > 0 { track.place = track.size - size }
  track.size = size
  screen.nodes.push(Node { parent, tracks, bar: Bar { axis, direction: push.direction } })
}

// Puts a dialog in front of a pane, with any parent or none. It may miss by a pixel on any side.
pub fn add_dialog(edit screen: Screen, edit rng: random.Rng, referee: Referee) {
  index = referee.hands[rng.below(2)].push?.index else rng.below(screen.nodes.size)
  parent: Int? = if rng.below(2) == 0 { none } else { rng.below(screen.nodes.size) }
  blank = Track { place: 0, size: 0, range: Range {} }
  screen.nodes.push(Node { parent, tracks: [blank, blank] })
  dialog = screen.nodes.size - 1
  for axis in Axis.all {
    margins = [-1, 0, 0, 0, 0, 0, 1, 30]
    first = screen.visible(index, axis).0 - margins[rng.below(8)]
    last = screen.visible(index, axis).1 + margins[rng.below(8)]
    place = first - screen.start(dialog, axis)
    screen.nodes[dialog].tracks[Int(axis)] = Track {
      ..blank,
      place,
      size: max(last - first + 1, 0),
    }
  }
}

// Returns a point in or near an edge or a corner of a pane, or of its clear part.
pub fn any_edge(screen: Screen, edit rng: random.Rng) -> Point {
  index = rng.below(screen.nodes.size)
  places = Axis.all.map(axis => {
    (first, last) = if rng.below(3) == 0 {
      screen.visible(index, axis)
    } else {
      screen.clear(index, axis)
    }

    [first, (first + last) / 2, last][rng.below(3)] + rng.below(41) - 20
  })

  at(places[0], places[1])
}
