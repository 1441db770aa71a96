# Notes

## What must always hold
1. If I pick something up near an edge, nothing scrolls until I move toward that edge.
2. Nothing scrolls when I'm only passing through an edge zone.
3. At most one pane scrolls on each axis at a time.
4. No pane ever scrolls outside its range.
5. A pinned pane stays where it's pinned, and what I drop lands where I'm pointing, on a pinned pane or any other. Content positions account for every pixel scrolled, in that pane and in those around it that move its content.
6. If I keep pressing toward an edge, the pane gets to its end, and then an outer pane at that edge takes over. But if a bar came under the pointer as the pane scrolled, only that pane is kept going, and an outer one that the bar covers doesn't take over.
7. A pane that I'm not over only scrolls if I moved out of it myself. Likewise, while I'm on a bar, what it covers only scrolls toward it if I moved out of that content, even just out of its clear part and onto its own bar. The exception to both is a bar that came over a pane as it scrolled. Being on that bar counts as being over the pane, on that bar's axis alone.
8. While I press, a pane with no row size scrolls smoothly, by every whole pixel that it has earned. A grid steps from row to row, or to its end, and is never a whole row behind where smooth scrolling would have it, nor ahead.

## Other rules
**Time**
- A tick with a negative time counts as one of no time, and isn't an error, since clocks do get set back. A tick of no time earns nothing, so it only scrolls if a recorded offset or replaced panes have brought a boundary within what a pane had saved.
- The last move counts as a press however long ago it was. So a list scrolls if the wheel brings its zone under a resting pointer. And a pane that has stopped at its end goes on after another `dwell` if its range grows, provided that the last move was toward that edge.

**Ends**
- When a pane reaches its end partway through a tick, the rest of that tick is dropped.
- At an outer pane's end, an inner one that has slid under the pointer can take over too.

**Zones**
- A pane with fewer than three pixels clear on an axis has no edge zones on that axis.
- A `zone` or a `max_tick` of 0 turns scrolling off.
- A bar moves the zones of its parent's content even if the parent has no range.

**Panes that change during a press**
- A bar appears or grows when its strip gets deeper, measured from its parent's edge, whether by `set_panes` or by scrolling into view. One that only gets wider, or is only moved in front of a pane, hasn't grown. Each bar is judged alone, by its id, and one with a new parent or edge is a new bar.
- A scrolling pane stops if its edge, or a bar that hasn't grown, moves past the pointer, even by a few pixels.
- A pane that the pointer has left, by any side, stays overshot if a bar comes under the pointer, if other panes are removed or reparented, or if it's given another parent, so long as that doesn't hide it, or leave the pointer over a neighbor or beyond `reach`. A new pane that's put around it isn't overshot.
- An overshot pane that a bar partly hides scrolls on the other axis while the pointer is within `reach` of it, counting the hidden part.

**Refusals**
- An offset outside its range, as during a rubber-band bounce, is refused and not clamped.
- A row size is checked even on an axis that has no range.
