# edgescroll
This Stet package scrolls nested panes while something is dragged near their edges, so that the item can be dropped somewhere that was out of sight. You give it the panes, the pointer's moves and clock ticks. It tells you which pane to scroll, by how much, and where the pointer then is in the content. It draws nothing and reads no clock, so it fits any toolkit.

## A first drag
Make a project, and add the package to it:
```sh
stet new first tool empty
cd first
stet add PATH/TO/THIS/FOLDER ui/edgescroll
```

Replace src/main.stet with this program, and run `stet run src/main.stet`. It holds an item at the bottom of a list, which scrolls to its end and then hands over to the page around it.

```stet
import ui/edgescroll { Drag, Pane, Point, Range, Rect }

fn main() {
  window = Rect { left: 0, top: 0, width: 800, height: 600 }
  sidebar = Rect { left: 0, top: 200, width: 300, height: 400 }
  panes = [
    Pane { id: "page", rect: window, y: Range { max: 2000 } },
    Pane { id: "list", parent: "page", rect: sidebar, y: Range { offset: 20, max: 60 } },
  ]

  var drag = Drag(panes, Point { x: 100, y: 300 })  // When the item is picked up.
  drag.move_to(Point { x: 100, y: 599 })  // On each pointer event.
  for _ in 0..5 {
    step = drag.tick(100ms)  // On each frame, with the time since the last one.
    for axis in [step.x, step.y] {
      if axis is some(scroll) { Console.print("scroll {scroll.pane} to {scroll.offset}") }
    }
  }

  if drag.spot() is some(spot) { Console.print("drop in {spot.pane} at y = {spot.point.y}") }
}
```
```text
scroll list to 24
scroll list to 45
scroll list to 60
scroll page to 13
drop in page at y = 612
```

## The demo and the checks
Run these in this folder.

| Command | What it does |
|-|-|
| `stet run demo/main.stet` | Drags a card across a board with three levels of panes, and prints what scrolls. |
| `stet test` | Runs the tests, with few inputs for the generated ones. |
| `stet prove --thorough` | Proves the claims. A change has to pass this. |
| `stet test --thorough --scripts` | Runs the tests in full. A change has to pass this too. |

## Calls
Make a `Drag` when the item is picked up. Then call `move_to` for each pointer event and `tick` for each frame, and apply the scrolls that `tick` returns.

| Call | What it does |
|-|-|
| `Drag(panes, pointer, settings)` | Begins a drag. The settings are optional. To end it, stop calling it. |
| `move_to(pointer)` | Moves the pointer, in screen coordinates. |
| `tick(elapsed)` | Returns a `Step`. Its `x` and `y` are each none or a `Scroll { pane, by, offset }` for you to apply, and its `spot` is what's under the pointer afterward. |
| `spot()` | Returns the pane under the pointer and the point in its content, or none. |
| `content_point(id)` | Returns the pointer's place in any pane's content, or none for an unknown id. |
| `panes()` | Returns the panes as they are now. |
| `set_offset(id, axis, offset)` | Records that something else, such as the wheel, scrolled a pane. The axis is `:x` or `:y`. |
| `set_panes(panes)` | Replaces the panes after a resize or a load. One that keeps its id keeps its speed, and what it has saved toward a row. |

## Panes
List the panes from back to front, so that each comes after its parent. A `rect` is where the pane's viewport is on the screen. Include any part that an outer pane cuts off, since the package does the clipping. Content coordinates have 0 at that rectangle's top left corner when the offsets are 0.

A `Range` has an `offset`, a `min` and a `max`, which are 0 unless you give them. `min` can be negative, as for right-to-left text.

List a dialog as a pane with no range, and it shields what's behind it, apart from its own parents. A pane that the pointer has overshot stops if the dialog is under the pointer, or hides all of that pane, as "Hidden panes" says below.

Every position that you give is a whole number of pixels, within 10^12 of 0. A pane that makes no sense fails with a `BadPane` that names it, and the drag stays as it was. A pointer beyond 10^12, or a setting outside its range, is a bug in the caller, and panics.

## Fixed headers and frozen columns
A pane moves with its parent's content, unless you give it a `pin` of `:x`, `:y` or `:both`. On a pinned axis it stays put, with everything in it, when its parent scrolls. It still goes wherever its parent's viewport does.

To move its parent's edge zone out from behind it too, make it a `bar` of the `:top`, `:bottom`, `:left` or `:right` edge, which also pins it on that edge's axis. List a bar after the panes that slide behind it, and leave its parent's `rect` and ranges as they are. A pinned pane or a bar with no parent is refused as `:pinned_without_parent`.

```stet
import ui/edgescroll { Drag, Pane, Point, Range, Rect }

fn main() {
  window = Rect { left: 0, top: 0, width: 800, height: 600 }
  column = Rect { left: 0, top: -1000, width: 200, height: 5600 }
  header = Rect { left: 0, top: 0, width: 800, height: 56 }
  panes = [
    Pane { id: "table", rect: window, x: Range { max: 900 }, y: Range { offset: 1000, max: 5000 } },
    // A frozen column stays at the left, and goes up and down with the rows.
    Pane { id: "names", parent: "table", rect: column, bar: :left },
    // A fixed header stays put on both axes.
    Pane { id: "header", parent: "table", rect: header, bar: :top, pin: :both },
  ]

  var drag = Drag(panes, Point { x: 100, y: 300 })
  for y in [60, 20] {
    drag.move_to(Point { x: 100, y })
    for _ in 0..3 { _ = drag.tick(100ms) }
    offset = drag.panes()[0].y.offset
    if drag.spot() is some(spot) {
      Console.print("table at {offset}, drop in {spot.pane} at y = {spot.point.y}")
    }
  }
}
```
```text
table at 978, drop in names at y = 1038
table at 830, drop in header at y = 20
```

A bar covers a *strip* right across its parent, from its edge to the far side of what's visible of the bar. On each axis, a pane's *clear part* is what's visible of it, less the strips that it loses:
- those of its own bars
- those of the bars of every pane whose scrolling slides it on that axis
- if it's pinned on that axis, that of each bar of its parent that's listed after it and overlaps what's visible of it. Everything in it loses these too.

So list a full-height sidebar before the header that's in front of it, and its zone begins under that header. A bar behind or beside a pinned pane takes nothing from it.

## Scrolling by whole rows
To keep a grid's top row from being cut in half, give its `Range` a `row_size` in pixels. On x that's the width of a column. It's 1 unless you give it. One below 1 is refused as `:row_size_below_one`, and one above 10^12 as `:too_large`.

```stet
import ui/edgescroll { Drag, Pane, Point, Range, Rect }

fn main() {
  window = Rect { left: 0, top: 0, width: 800, height: 600 }
  rows = Range { offset: 1007, max: 5000, row_size: 25 }
  var drag = Drag([Pane { id: "grid", rect: window, y: rows }], Point { x: 400, y: 300 })
  drag.move_to(Point { x: 400, y: 575 })
  for tick in 1..=8 {
    if drag.tick(100ms).y is some(scroll) {
      Console.print("tick {tick}: by {scroll.by} to {scroll.offset}")
    }
  }
}
```
```text
tick 4: by 18 to 1025
tick 5: by 25 to 1050
tick 7: by 25 to 1075
tick 8: by 25 to 1100
```

- **Row boundaries** are the offsets that are multiples of the size, negative ones too. The ends of the range count as well, so make them multiples if a row must never be cut.
- **A pane earns distance** at the usual speed, after the usual wait. Each tick takes it to the furthest boundary ahead that it has earned, and saves what's left over. If that reaches none, the tick reports no scroll on that axis, but the pane still counts as scrolling. Since a pane spends what it earns in steps, a tick may also scroll several rows, or more than `max_speed` allows for that tick alone.
- **What's saved** lasts through `set_offset` and `set_panes`, even with a new row size. It's dropped when the pane stops scrolling or hands over.
- **Your offsets** needn't be on a boundary, and are never rounded. The next scroll brings the pane onto one.

## How it decides
Each axis is judged separately, by these rules.
- **Pressing or passing.** A pane starts to scroll when the pointer is in its edge zone, last moved toward that edge, and has lingered there. Sweeping along an edge, or coming in over one, scrolls nothing.
- **Which pane.** It's the innermost one under the pointer that has the pointer in a zone and has room to scroll. Failing that, it's one that the pointer has overshot. Zones lie along the edges of a pane's clear part.
- **Speed.** The speed is how fast a pane earns distance. It rises with the square of the depth in the zone, and steadily with time. Fractions of a pixel carry over, so a steady press goes as far at any frame rate, if no tick is longer than `max_tick`.
- **Once it has started,** a pane keeps scrolling while the pointer is in its zone or has overshot it, even if an inner one slides underneath. Easing off only slows it.
- **Handing over.** At the end of its range, the next pane that also has the pointer in its zone takes over, on the next tick and from the lowest speed.
- **Overshooting.** A pane is overshot when the pointer moves out of it, but not when it slides or shrinks from under the pointer. That lasts while the pointer is within `reach` and isn't over a neighbor, which is any pane but those around it, their other bars and what's in those bars.

### Rarer cases
- **A shaky hand.** Once a move toward an edge has begun a wait, a move back doesn't call it off, unless it begins a wait at the opposite edge. Time goes on counting, up to `dwell`, while that pane is still the choice and the pointer is within `wander` of where the wait began. The pane only starts on a tick when the last move was toward the edge, and earns nothing for time before that tick.
- **Hidden panes.** A pane stops being overshot, on both axes, once all that's visible of it is behind a single pane that's listed after it and isn't inside it. Uncovering it doesn't make it overshot again. Covering a part of it, or covering it with several panes, doesn't count. A hidden pane can still scroll while the pointer is over a child of it that's listed after what hides it.
- **Going onto a bar.** Beyond its clear part on an axis, a pane only scrolls on that axis as an overshot one, at full depth. The pointer has to have moved out of the clear part, and stayed within `reach` of it. A bar's parent scrolls on the other axis as usual.
- **A bar that comes under the pointer** doesn't overshoot anything. But if a pane is scrolling toward an edge, and a bar whose strip it loses appears or grows under the pointer there, the pane is *kept going*, which counts as overshot. Being on that bar counts as being over the pane, on that bar's axis alone. Until the pointer moves out of the pane, this lasts while the pointer is within its visible part, counting what bars hide, and is within `reach` of its clear part and over no neighbor. Only the pane that was scrolling is kept going, so an outer one that the bar covers doesn't take over.

NOTES.md has the rules that must always hold, and a few smaller ones.

## Settings
| Setting | Default | Meaning |
|-|-|-|
| `zone` | 48 | An edge zone is this wide, up to a third of the pane's clear part. |
| `reach` | 64 | The pointer may overshoot a pane by this much and still scroll it. |
| `jitter` | 4 | A move has to be longer than this to have a direction. |
| `wander`, `dwell` | 24, 150ms | To linger is to stay within `wander` of one point for `dwell`. |
| `min_speed`, `max_speed` | 60, 1500 | These are in pixels earned per second. The first is at least 1, and no more than the second. |
| `ramp` | 1s | The speed takes this long to build. |
| `max_tick` | 100ms | A longer tick counts as this long, so that a stall doesn't throw the view. |

Pass only those that you change, as in `Settings { zone: 80, dwell: 0s }`. Distances and speeds go up to 10^9, and times up to 10 minutes.

## What's proved
These hold on both axes, for any settings and for every call that returns. The laws about whole drags are in proved.stet. Time is counted as `tick` counts it: up to `max_tick` each, and all of it at the pointer's latest position. So if `dwell` is no longer than a tick, a pointer that's passing counts as lingering.

**When nothing scrolls**
- Nothing scrolls toward an edge until the pointer has moved that way by more than `jitter`, wherever the drag began and however the panes change.
- Nothing scrolls toward an edge until the pointer has lingered in a zone at that edge, of a pane with room to scroll. Once it's outside all such zones, it has to linger again.
- A pane that's waiting doesn't scroll on a tick unless the last move was toward the edge.
- A pane only scrolls while the pointer is in its zone, or has overshot it by no more than `reach`. A tick never covers more than `max_speed` would, rounded up to a pixel, plus what the pane had saved. A pane that has had no row size saves nothing.
- The overshot panes are just those that "Overshooting", "Hidden panes" and the two rules about bars describe, however the panes change.
- No tick scrolls a pane that's wholly behind a single other one, as "Hidden panes" means it, unless the pointer is on something inside it that's further in front.
- While the pointer stays on a bar, no tick scrolls the bar's parent on the bar's axis, or a pane that slides with the parent's content, or a pinned one that loses the bar's strip, or what's in that, unless that pane has been overshot the whole time. So a drag that begins on a header can't scroll the page, or a sidebar behind the header, up from there.

**When something scrolls**
- A press scrolls the pane that "Which pane" names. From the end of `dwell` until that pane is at its end, it's never a whole row (or pixel) behind `min_speed`.
- Once a wait has begun, moves back and forth don't delay it. If the pointer lingers as "A shaky hand" says, the pane starts on the first tick by whose end `dwell` has passed and whose last move was toward the edge. This is proved for a series of moves and ticks.
- When a tick takes a pane to its end, the next choice takes over with no wait, and keeps up with `min_speed` in the same way.
- A scrolling pane keeps the time that it has built up, and the distance that it has saved, through `move_to`, `set_offset` and `set_panes`, or hands over if that call leaves it at its end.

All four are proved only while the pointer is in the pane's zone, which can slide away when the other axis scrolls. The first is proved for a plain press: nothing is scrolling on that axis, the pointer makes one move of more than twice `jitter` toward the edge and holds still in the zone, and no better choice slides under it during the wait.

**Speed and rows**
- The speed at which a pane earns distance stays between `min_speed` and `max_speed`.
- A tick takes the pane that's scrolling to the furthest boundary or end that it has earned. What's left is saved while that pane goes on scrolling, and dropped when it doesn't.
- Through any series of calls, a pane never scrolls more than it has earned since it began to, and no tick leaves it a whole row short of that, unless it's at its end. So one with no row size scrolls every whole pixel that it earns.

**Where things are**
- A tick changes at most one pane's offset on each axis. It names that pane, and changes it by just the amount that it reports. A move changes none, and `set_offset` changes just the one that it's given.
- Every offset is always within its range.
- After any series of calls, the pointer's place in a pane's content is where it would be in the panes that you last gave, plus every pixel that this pane and those that slide it have scrolled since, by ticks or by `set_offset`.
- Only `set_panes` moves a pane within its parent's viewport on a pinned axis, or within its parent's content on any other.
- A `spot` has that same position, in the frontmost pane that's visible at the pointer. It's none only if no pane is visible there.
- A call is refused just when its panes make no sense, or its id or offset is wrong, and then it changes nothing.

## What's only tested
- The speed builds with depth and time as "Speed" says, and a grid earns just what it would with no row size.
- A move of no more than twice `jitter` can begin a wait.
- A wait in one pane's zone doesn't count toward another's.
- A pane that's waiting earns nothing at all for the time before the tick on which it starts.
- With other calls during its wait, a press keeps its pace, and a shaky hand starts on time.
- A call that's refused names the right pane and the right fault.
- A call with valid input doesn't panic. No proof rules that out. Indexes and overflow are checked at run time, and tests try the largest numbers that are allowed.

The tests in tests/ are filed by rule, and drive their drags on both axes. Those in tests/generated/ make random drags, with random settings, pins, bars, dialogs and row sizes. They compare them with a model of the screen, with a model of "How it decides", and with their own mirror images. In tests/rows.tests, random presses on a grid are compared with the same ones on a pane with no row size.
