# Notes

## Open questions
- **Does an outer pane take over if the pointer is nowhere near its edge?** SPEC.md only says "hands over to an outer pane at the end". Here the pointer has to be in the outer pane's edge zone too. Otherwise a list in the middle of a page would slide away just as someone tried to drop on its last row.
- **Are fractions of a pixel needed?** Here positions are whole numbers, so that they add up exactly. A caller with fractions can use a finer unit throughout.
- **Should a zone move out from behind a toolbar?** Here it doesn't, so a page with a fixed bar of 56 pixels over its top can't be scrolled up, unless the caller leaves that strip out of its `rect`. The alternative is to put the zone along the bar's edge, and to let the pointer overshoot onto the bar.
- **Should a scrolling pane go on if its edge moves past the pointer?** Here it stops, even for a shift of a few pixels, until the pointer comes back in and presses again. Counting it as overshot would forgive that, but a list that the wheel had taken away would go on scrolling too.
- **Should an old move still count as a press?** Here the last move counts however long ago it was. So a list scrolls if the wheel brings its zone under a resting pointer, or if someone crosses it and stops just beyond. The alternative is to ask for a new move inside the zone, which a quick flick wouldn't make.
- **Should the tick in which the pointer arrives count toward `dwell`?** Here all of it does, so after a stalled frame a dip of 70 ms can scroll, and a `dwell` no longer than a tick stops nothing. Leaving it out would start every press a frame later.

## What must always hold
1. If I pick something up near an edge, nothing scrolls until I move toward that edge.
2. Nothing scrolls when I'm only passing through an edge zone.
3. At most one pane scrolls on each axis at a time.
4. No pane ever scrolls outside its range.
5. What I drop lands where I'm pointing: content positions account for every pixel scrolled, in that pane and in those around it.
6. If I keep pressing toward an edge, the pane gets to its end, and then an outer pane at that edge takes over.
7. A pane that I'm not over only scrolls if I moved out of it myself.

## Other rules
- A tick with a negative time scrolls nothing, and isn't an error, since clocks do get set back.
- When a pane reaches its end partway through a tick, the rest of that tick is dropped.
- A pane with fewer than three pixels visible on an axis has no edge zones on that axis.
- If a pane has stopped at its end and its range then grows, it goes on after another `dwell`, provided that the pointer's last move was toward that edge.
- A pane stays overshot if `set_panes` removes or reparents others, or gives it another parent. A new pane that's put around it isn't overshot.
- At an outer pane's end, an inner one that has slid under the pointer can take over too.
- A `zone` or a `max_tick` of 0 turns scrolling off.
- An offset outside its range, as during a rubber-band bounce, is refused and not clamped.
