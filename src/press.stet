// Judges, for one axis, whether the person is pressing toward an edge, and which pane's it is.
import ./geometry { Edge }
import ./hover { Candidate }
import ./motion { Motion }
import ./settings { Period, Settings }

pub data Press { target: Candidate, motion: Motion }

// Returns the press that follows an earlier one, given the zones that the pointer is now in.
pub fn judge(earlier: Press?, candidates: [Candidate], heading: Edge?) -> Press? {
  // A scrolling pane keeps the axis. So easing off slows it without stopping it, and a pane that
  // slides under the pointer doesn't trap the drag.
  if earlier is some(press)
      and candidates.first_where(zone => is_same_zone(zone, press.target)) is some(target)
      and target.room > 0 {
    return Press { ..press, target }
  }

  target = try candidates.first_where(zone => zone.edge == heading and zone.room > 0)
  Press { target, motion: Motion() }
}

fn is_same_zone(a: Candidate, b: Candidate) -> Bool { a.pane == b.pane and a.edge == b.edge }

// Lets time pass, and returns how many pixels that's worth, whatever room the pane has.
pub fn Press.advance(edit self, elapsed: Period, settings: Settings) -> Size {
  @motion.advance(elapsed, @target.depth, settings)
}
