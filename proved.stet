// Laws about whole drags. This file is only here for its proofs, and users can't import it.
import ./edgescroll { Axis, Drag, Pane, Pointer, Settings }
import ./src/geometry { Edge }
import ./src/gesture { Gesture }

pub type Call =
  | move_to(Pointer)
  | tick(Duration)
  | set_offset(Text, Axis, Int)
  | set_panes(List<Pane>)

// Wherever a drag begins, and whatever the panes do, nothing scrolls toward an edge until the
// pointer has moved that way by more than the jitter.
pub fn scrolls_before_moving_toward(
  axis: Axis,
  edge: Edge,
  panes: [Pane],
  start: Pointer,
  settings: Settings,
  calls: [Call],
) -> Bool {
  claim not result

  var drag = Drag(panes, start, settings) catch _ { return false }
  var rearmost = start.along(axis)
  for call in calls {
    invariant drag.settings == settings and is_held_back(drag.gesture(axis), edge, rearmost)

    match call {
      :move_to(pointer) => {
        progress = edge.sign * (pointer.along(axis) - rearmost)
        if progress > settings.jitter { return false }
        if progress < 0 { rearmost = pointer.along(axis) }
        drag.move_to(pointer)
      }
      :tick(elapsed) => {
        step = drag.tick(elapsed)
        scroll = if axis is :x { step.x } else { step.y }
        if scroll is some(scrolled) and edge.sign * scrolled.by > 0 { return true }
      }
      :set_offset(id, along, offset) => drag.set_offset(id, along, offset) catch _ {}
      :set_panes(others) => drag.set_panes(others) catch _ {}
    }
  }

  false
}

// Whether a gesture doesn't lean toward an edge, and measures moves from no further back than
// `rearmost`.
spec fn is_held_back(gesture: Gesture, edge: Edge, rearmost: Int) -> Bool {
  furthest = gesture.heading.furthest
  not gesture.leans_toward(edge)
    and if edge is :end { furthest >= rearmost } else { furthest <= rearmost }
}
