# Notes

## Open questions
- **Does an outer pane take over if the pointer is nowhere near its edge?** SPEC.md only says "hands over to an outer pane at the end". Here the pointer has to be in the outer pane's edge zone too. Otherwise a list in the middle of a page would slide away just as someone tried to drop on its last row.
- **Are fractions of a pixel needed?** Here positions are whole numbers, so that they add up exactly. A caller with fractions can use a finer unit throughout.

## What must always hold
1. If I pick something up near an edge, nothing scrolls until I move toward that edge.
2. Nothing scrolls when I'm only passing through an edge zone.
3. At most one pane scrolls on each axis at a time.
4. No pane ever scrolls outside its range.
5. What I drop lands where I'm pointing: content positions account for every pixel scrolled, in that pane and in those around it.
6. If I keep pressing toward an edge, the pane gets to its end, and then an outer pane at that edge takes over.

## Other rules
- A tick with a negative time scrolls nothing, and isn't an error, since clocks do get set back.
- All of a tick's time counts at the pointer's latest position.
- When a pane reaches its end partway through a tick, the rest of that tick is dropped.
- A pane with fewer than three pixels visible on an axis has no edge zones on that axis.
- If a pane has stopped at its end and its range then grows, it goes on after another `dwell`, provided that the pointer's last move was toward that edge.
- Only a move of the pointer overshoots a pane. It stays overshot, whatever happens to the panes inside or around it, until the pointer is back in it, out of reach or over a neighbor.
- At an outer pane's end, an inner one that has slid under the pointer can take over too.
- A `zone` or a `max_tick` of 0 turns scrolling off.
- An offset outside its range, as during a rubber-band bounce, is refused and not clamped.
