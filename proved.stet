// Laws about whole drags. This file is only here for its proofs, and users can't import it.
import ./edgescroll { Axis, Drag, Pane, Pointer, Settings }
import ./src/geometry { Edge }
import ./src/gesture { Gesture, content_shift }
import ./src/layout { Layout }

pub type Call =
  | move_to(Pointer)
  | tick(Duration)
  | set_offset(Text, Axis, Int)
  | set_panes(List<Pane>)

// Wherever a drag begins, and whatever the panes do, nothing scrolls toward an edge until the
// pointer has moved that way by more than the jitter.
pub fn scrolls_before_moving_toward(
  axis: Axis,
  edge: Edge,
  panes: [Pane],
  start: Pointer,
  settings: Settings,
  calls: [Call],
) -> Bool {
  claim not result

  var drag = Drag(panes, start, settings) catch _ { return false }
  var rearmost = start.along(axis)
  for call in calls {
    invariant drag.settings == settings and is_held_back(drag.gesture(axis), edge, rearmost)

    match call {
      :move_to(pointer) => {
        progress = edge.sign * (pointer.along(axis) - rearmost)
        if progress > settings.jitter { return false }
        if progress < 0 { rearmost = pointer.along(axis) }
        drag.move_to(pointer)
      }
      :tick(elapsed) => {
        step = drag.tick(elapsed)
        scroll = if axis is :x { step.x } else { step.y }
        if scroll is some(scrolled) and edge.sign * scrolled.by > 0 { return true }
      }
      :set_offset(id, along, offset) => drag.set_offset(id, along, offset) catch _ {}
      :set_panes(others) => drag.set_panes(others) catch _ {}
    }
  }

  false
}

// Whether a gesture doesn't lean toward an edge, and measures moves from no further back than
// `rearmost`.
spec fn is_held_back(gesture: Gesture, edge: Edge, rearmost: Int) -> Bool {
  furthest = gesture.heading.furthest
  not gesture.leans_toward(edge)
    and if edge is :end { furthest >= rearmost } else { furthest <= rearmost }
}

// After any calls, the pointer's place in a pane's content is where it would be in the panes that
// the caller last gave, plus every pixel that this pane and those around it have scrolled since.
pub fn content_positions_add_up(
  axis: Axis,
  id: Str,
  panes: [Pane],
  start: Pointer,
  settings: Settings,
  calls: [Call],
) -> ProofOnly<Bool> {
  claim if succeeds { result }

  var drag = Drag(panes, start, settings), given = Layout(panes), pointer = start
  spec var scrolled = 0
  for call in calls {
    invariant drag.position() == pointer and drag.tree().has_same_tree(given)
    invariant if given.find(id) is some(index) {
      drag.panes()[index].origin(axis) == given.panes[index].origin(axis) - scrolled
    }

    match call {
      :move_to(next) => {
        drag.move_to(next)
        pointer = next
      }
      :tick(elapsed) => {
        step = drag.tick(elapsed)
        spec scrolled += if step.along(axis) is some(scroll) and carries(given, scroll.pane, id) {
          scroll.by
        } else {
          0
        }
      }
      :set_offset(other, along, offset) => {
        spec by = offset - offset_of(drag.tree(), other, along)
        drag.set_offset(other, along, offset) catch _ { continue }
        spec scrolled += if along == axis and carries(given, other, id) { by } else { 0 }
      }
      :set_panes(others) => {
        drag.set_panes(others) catch _ { continue }
        given = Layout(others)
        spec scrolled = 0
      }
    }
  }

  reported = drag.content_point(id)
  index = given.find(id) else return proof_only(reported is none)
  proof_only(
    reported is some(point)
      and point.along(axis) == pointer.along(axis) - given.panes[index].origin(axis) + scrolled
  )
}

// Whether scrolling one pane slides the content of another, or of itself.
spec fn carries(layout: Layout, outer_id: Str, inner_id: Str) -> Bool {
  layout.find(outer_id) is some(outer)
    and layout.find(inner_id) is some(inner)
    and layout.encloses(outer, inner)
}

spec fn offset_of(layout: Layout, id: Str, axis: Axis) -> Int {
  index = layout.find(id) else return 0
  layout.panes[index].range(axis).offset
}
