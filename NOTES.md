# Notes

## Open questions
- **Has a bar grown if it only gets wider, or is moved in front of a pinned pane?** A header that was beside or behind a scrolling sidebar can come over the pointer in those ways. Its strip is no deeper, so here it hasn't, and the sidebar stops.
- **Does being on a bar that came count as being over the pane on the other axis too?** Each axis is judged separately, so here it doesn't. A list that's scrolling up and sideways goes on up when its parent's header appears, and stops going sideways.

## What must always hold
1. If I pick something up near an edge, nothing scrolls until I move toward that edge.
2. Nothing scrolls when I'm only passing through an edge zone.
3. At most one pane scrolls on each axis at a time.
4. No pane ever scrolls outside its range.
5. What I drop lands where I'm pointing: content positions account for every pixel scrolled, in that pane and in those around it that move its content.
6. If I keep pressing toward an edge, the pane gets to its end, and then an outer pane at that edge takes over.
7. A pane that I'm not over only scrolls if I moved out of it myself. Being on a bar that came over it as it scrolled counts as being over it.
8. While I'm on a bar, what it covers never scrolls toward it, unless I moved out of that content, or a bar arrived while that content was scrolling.
9. A pinned pane stays where it's pinned, and what I drop lands where I'm pointing, on it or beside it.
10. While I press, a grid steps from row to row, or to its end, and is never a whole row behind where smooth scrolling would have it, nor ahead.
11. A pane with no row size scrolls smoothly, by every whole pixel that it has earned.

## Other rules
- A tick with a negative time counts as one of no time, and isn't an error, since clocks do get set back.
- A tick of no time earns nothing. It only scrolls if a recorded offset or replaced panes have brought a boundary within what a pane had saved.
- When a pane reaches its end partway through a tick, the rest of that tick is dropped.
- A pane with fewer than three pixels clear on an axis has no edge zones on that axis.
- If a pane has stopped at its end and its range then grows, it goes on after another `dwell`, provided that the pointer's last move was toward that edge.
- A pane stays overshot if `set_panes` removes or reparents others, or gives it another parent, so long as that doesn't hide it or leave the pointer over a neighbor. A new pane that's put around it isn't overshot.
- At an outer pane's end, an inner one that has slid under the pointer can take over too.
- A `zone` or a `max_tick` of 0 turns scrolling off.
- An offset outside its range, as during a rubber-band bounce, is refused and not clamped.
- A scrolling pane stops if its edge, or a bar that hasn't grown, moves past the pointer, even by a few pixels.
- The last move counts as a press however long ago it was, so a list scrolls if the wheel brings its zone under a resting pointer.
- Moving out of a pane's clear part counts as moving out of the pane, even onto its own bar.
- A pane that the pointer has left, by any side, stays overshot when a bar comes under the pointer, unless that bar hides all of it.
- A bar moves the zones of its parent's content even if the parent has no range.
- A bar appears or grows when its strip gets deeper, measured from its parent's edge, whether by `set_panes` or by scrolling into view. Each bar is judged alone, by its id, and one with a new parent or edge is a new bar.
- A list in a bar is let go when the pointer moves into a pane beside that bar, as any list is.
- A pane that a bar partly hides still scrolls on the other axis while the pointer is within `reach` of it, counting the hidden part.
- A hidden pane still scrolls while the pointer is over a child of it that's listed after what hides it.
- A row size is checked even on an axis that has no range.
