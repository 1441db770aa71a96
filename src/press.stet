// Judges, for one axis, whether the person is pressing toward an edge, and which pane's it is.
import ./geometry { Edge, Point }
import ./hover { Candidate }
import ./motion { Motion }
import ./settings { Period, Pixels, Settings, is_within_top_speed, micropixels }

pub data Press { target: Candidate, stage: Stage }

// A press is only believed once the pointer has stayed near one point for a while.
pub type Stage = waiting(Wait) | scrolling(Motion)

pub data Wait { near: Point, so_far: Period = 0s }

// Returns the press that follows an earlier one, given the zones that the pointer is now in.
pub fn judge(
  earlier: Press?,
  candidates: [Candidate],
  heading: Edge?,
  pointer: Point,
  wander: Pixels,
) -> Press? {
  if earlier is some(press)
      and press.stage is :scrolling(_)
      and press.carried_on(candidates) is some(next) {
    return next
  }

  // A move back only calls off a wait by beginning another, so that a shaky hand gets through it.
  ahead = first_with_room(candidates, try heading)
  if earlier is some(press)
      and (ahead else first_with_room(candidates, press.target.edge)) is some(target)
      and press.is_still_waiting(target, pointer, wander) {
    return Press { ..press, target }
  }

  Press { target: try ahead, stage: :waiting(Wait { near: pointer }) }
}

// A scrolling pane keeps the axis while the pointer is in its zone. So easing off slows it without
// stopping it, and a pane that slides under the pointer doesn't trap the drag.
fn Press.carried_on(self, candidates: [Candidate]) -> Press? {
  target = try candidates.first_where(zone => @is_in(zone))
  if target.room > 0 { return Press { ..self, target } }

  // The press is already believed, so the next pane doesn't wait. It does start slowly, which gives
  // someone who wanted the end of this pane time to stop.
  Press { target: try first_with_room(candidates, target.edge), stage: :scrolling(Motion()) }
}

fn first_with_room(candidates: [Candidate], edge: Edge) -> Candidate? {
  candidates.first_where(zone => zone.edge == edge and zone.room > 0)
}

fn Press.is_still_waiting(self, zone: Candidate, pointer: Point, wander: Pixels) -> Bool {
  @is_in(zone) and @stage is :waiting(wait) and pointer.is_within(wander, wait.near)
}

fn Press.is_in(self, zone: Candidate) -> Bool {
  zone.pane == @target.pane and zone.edge == @target.edge
}

// Lets time pass, and returns how many pixels that earns, whatever room and rows the pane has. A
// wait only ends if the pointer last moved toward the edge.
pub fn Press.advance(edit self, elapsed: Period, heading: Edge?, settings: Settings) -> Size {
  claim if @stage is :scrolling(_) or heading == @target.edge {
    micropixels(result) + @credit(settings)
      >= (old self).credit(settings) + settings.min_speed * elapsed.micros()
  }

  claim @saved() == (old self).saved() and if @stage is :waiting(_) { result == 0 }
  claim if not (old @stage is :waiting(wait) and wait.so_far > settings.dwell) {
    is_within_top_speed(result, elapsed, settings)
  }

  var unspent = elapsed
  if edit @stage is :waiting(wait) {
    waited = wait.so_far + elapsed
    if waited < settings.dwell or heading != @target.edge {
      wait.so_far = min(waited, settings.dwell)
    } else {
      unspent = waited - settings.dwell
      @stage = :scrolling(Motion())
    }
  }

  if edit @stage is :scrolling(motion) {
    motion.advance(unspent, @target.depth, settings)
  } else {
    0
  }
}

pub spec fn Press.saved(self) -> Int {
  if @stage is :scrolling(motion) { motion.saved } else { 0 }
}

// The millionths of a pixel that a press has earned and not yet scrolled. During the wait it's a
// debt, of what the lowest speed would cover in the time that's left.
pub spec fn Press.credit(self, settings: Settings) -> Int {
  match @stage {
    :scrolling(motion) => micropixels(motion.saved) + motion.leftover
    :waiting(wait) => -settings.min_speed * max(settings.dwell.micros() - wait.so_far.micros(), 0)
  }
}
