# Reviews

## 2027-01-08, at a035254
**No bug found.**

### What I tried
All of it went through a caller that added the package with `stet add`, and isn't committed.
- 6,000 random drags (322,000 ticks) with pins, bars, rows, recorded offsets and replaced panes, against a model in Python. Every scroll and spot agreed. I wrote the model after reading the code, so it may share a misreading.
- 3,000 presses on a grid under a header, with a moving pointer and uneven ticks, beside the same presses with no row size. The grid always stopped on a boundary or an end, never ahead and never a row behind.
- README.md's three examples, the largest numbers and times, and ticks of zero and negative time.
- 10,000 and 100,000 panes, side by side, nested and as bars. Time grew about in step with the count, and 90 calls on 100,000 took at most about 3 s, with reading the input.

### For the owner to decide
Each of these does what README.md or NOTES.md says, but could hurt a user. The window is 800 by 600, and the drag begins at (400, 300) with the default settings and ticks of 100 ms, unless it says otherwise.

1. **A page goes on scrolling behind a dialog.** Move to (400, 610), just below the window, and tick three times. Add a dialog with no parent that covers the whole window. The next three ticks scroll the page by 147 more. It stops once the pointer is over the dialog, but someone who reads that a dialog "shields what's behind it" may expect it to stop at once.
2. **With a short `dwell`, a slow frame makes a sweep scroll.** With a `dwell` of 50 ms, go along y = 590 at 200 pixels a tick. All four ticks scroll, by 79 in all, though the pointer never rests.
3. **A list scrolls a minute after the last move.** A list is at (100, 300, 300, 200) in a page. Pick up at (200, 400), move to (200, 410) and rest for 60 s. Record that the wheel took the page 80 further. The list's zone is now under the pointer, and it scrolls from the second tick.
4. **A pane that can't be seen scrolls.** A strip that scrolls on x is at (0, 60, 800, 40), in a page with a 56-pixel header. With a `dwell` of 0, pick up at (400, 70), move to (400, 50), and record that the page has gone down by 50, which hides the strip. Move to (790, 55), on the header. The strip scrolls on every tick.
5. **A small resize ends a press.** While the page scrolls with the pointer at (400, 598), replace it with one that's 597 high. It stops, and pushing on to (400, 620) doesn't start it again.
6. **An offset from a rubber-band bounce is refused.** Record -12 for a page whose range begins at 0. That fails, so a drop at (400, 300) is reported at y = 300, where the screen shows 288.
7. **A grid's last step cuts its top row** if its range doesn't end on a boundary. With rows of 25, a grid at 975 in 0 to 1010 goes to 1000 and then to 1010. This is the open question in NOTES.md.
8. **What's saved can throw the view.** With a `dwell` of 0, both speeds 100 and rows of 600, move to (400, 590) and tick 59 times. Replace the grid with one that has no row size, and a tick of 1 ms scrolls it by 590. The ticket asks that what's saved lasts through a new row size.

## 2027-01-08, second review, at 45da7c0
**No bug found.**

### What I tried
I used no model this time. All of it went through a caller that isn't committed.
- 20,000 random drags of 200 calls, each beside five twins that should agree with it. All did. The twins were:
  - given idle and refused calls in between, and copies that were dragged elsewhere
  - turned by 180 degrees, so that each edge stands in for its opposite
  - moved nearly 10^12 away, in both position and offset
  - given odd ids (empty, a NUL, two spellings of "é") and extra bars of no height
  - given `set_panes` in place of each `set_offset`
- Things that README.md says are only tested: which pane and fault a refusal names, and presses made of moves of 1 to 10 pixels, with and without other calls during the wait. A 3 s press went just as far with ticks of 1 µs, 1 ms, 7.5 ms and 100 ms.
- Common layouts, and bars and lists that change during a press. The cases below came from these.
- A caller under `stet run` and `stet test`, the demo, and `stet release` on a clone, which passed. With 3,000 panes, a frame that replaces them all takes under 1 ms in a built program. Calling `set_offset` once for each takes 0.2 s, since every call visits every pane.

### For the owner to decide
These also do what README.md says, and are set up as the first eight were. The page fills the window, and is at 1000 in 0 to 5000.

9. **A sidebar under a header can't be scrolled up from its visible part.** It's the page's left bar, at (0, 0, 200, 600), pinned on both axes, with room to scroll. A 56-pixel header is in front of it. Pick up at (100, 300), and move to (100, 60). The page scrolls instead, since the sidebar's zone is wholly behind the header, and it's still the page after pushing on to (100, 5). A caller can avoid this by starting the sidebar's `rect` below the header.
10. **A footer that hides as the page scrolls ends the press.** With a bottom bar at (0, 544, 800, 56), move to (400, 540) and tick three times. Remove the bar. The page stops, since its zone now begins at 552.
11. **A header that reappears stops a list if it's the bar of the list's parent.** "app" has no range, and its list fills the window. Move to (400, 30), and the list scrolls up. Add a 56-pixel top bar to "app". The list stops, and pushing on to (400, 5) doesn't start it again. The exception for headers only covers a pane's own bar.
12. **A list that loads more doesn't get the press back.** A list is at (100, 200, 300, 3000) in the page, with 10 pixels of room. Pick up at (200, 300), move to (200, 595), and tick until the page takes over. Give the list a `max` of 5000. The page goes on scrolling, and the list doesn't.
13. **A hand that shakes by 5 pixels never scrolls.** Go between (400, 590) and (400, 585) every 100 ms, with 60 ticks a second. Nothing scrolls in 10 s, since each turn calls off the wait. With a shake of 4 pixels the page gets to its end. A larger `jitter` is the setting for this.
14. **Going too far and coming back to the edge scrolls nothing.** Move to (400, 670), which is beyond `reach`, and then back to (400, 599). Nothing scrolls in 2 s, since the last move was upward.

### A line of NOTES.md says too much
It says that a pane stays overshot if `set_panes` "gives it another parent". Take a list at (100, 100, 300, 200) in the page, pick up at (200, 200), and move to (200, 310), so that the list scrolls. Give it a new parent that has the same rectangle and isn't in the page. It stops. That's right by README.md, since the page under the pointer is now a neighbor, so I don't count it as a bug. The line leaves out that condition.
