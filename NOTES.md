# Notes

## Open questions
- **Should a pane that only a new bar made overshot go on once it slides from under the pointer?** The ticket has it go on "within `reach`", but rule 7 says that a pane I'm not over only scrolls if I moved out of it. Here it stops. So it does if an outer pane's bar then comes over the pointer, by rule 8.
- **Is the rest of the content a neighbor to a bar?** The ticket only speaks of going onto a bar. Here a list in a bar is let go when the pointer moves into a pane beside that bar, as any list is. The alternative would have a sidebar scroll while someone aims at the list next to it.
- **How far onto a bar does a pane that it hides still scroll on the other axis?** Here it's while the pointer is within `reach` of the pane, counting the hidden part. The alternative is to measure from its clear part on both axes, for every pane but the bar's parent.

## What must always hold
1. If I pick something up near an edge, nothing scrolls until I move toward that edge.
2. Nothing scrolls when I'm only passing through an edge zone.
3. At most one pane scrolls on each axis at a time.
4. No pane ever scrolls outside its range.
5. What I drop lands where I'm pointing: content positions account for every pixel scrolled, in that pane and in those around it that move its content.
6. If I keep pressing toward an edge, the pane gets to its end, and then an outer pane at that edge takes over.
7. A pane that I'm not over only scrolls if I moved out of it myself.
8. While I'm on a bar, what it covers never scrolls toward it, unless I moved out of that content, or the bar arrived while its parent was scrolling.
9. A pinned pane stays where it's pinned, and what I drop lands where I'm pointing, on it or beside it.

## Other rules
- A tick with a negative time scrolls nothing, and isn't an error, since clocks do get set back.
- When a pane reaches its end partway through a tick, the rest of that tick is dropped.
- A pane with fewer than three pixels clear on an axis has no edge zones on that axis.
- If a pane has stopped at its end and its range then grows, it goes on after another `dwell`, provided that the pointer's last move was toward that edge.
- A pane stays overshot if `set_panes` removes or reparents others, or gives it another parent. A new pane that's put around it isn't overshot.
- At an outer pane's end, an inner one that has slid under the pointer can take over too.
- A `zone` or a `max_tick` of 0 turns scrolling off.
- An offset outside its range, as during a rubber-band bounce, is refused and not clamped.
- A scrolling pane stops if its edge, or a bar that hasn't grown, moves past the pointer, even by a few pixels.
- The last move counts as a press however long ago it was, so a list scrolls if the wheel brings its zone under a resting pointer.
- Moving out of a pane's clear part counts as moving out of the pane, even onto its own bar.
- A pane that the pointer has left, by any side, stays overshot when a bar comes under the pointer.
- A bar moves the zones of its parent's content even if the parent has no range.
- A bar appears or grows when its strip gets deeper, measured from its parent's edge, whether by `set_panes` or by scrolling into view. That only keeps a pane going if it's scrolling toward that bar.
