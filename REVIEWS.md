# Reviews

## 2027-01-08, at a035254
**No bug found.**

### What I tried
All of it went through a caller that added the package with `stet add`, and isn't committed.
- 6,000 random drags (322,000 ticks) with pins, bars, rows, recorded offsets and replaced panes, against a model in Python. Every scroll and spot agreed. I wrote the model after reading the code, so it may share a misreading.
- 3,000 presses on a grid under a header, with a moving pointer and uneven ticks, beside the same presses with no row size. The grid always stopped on a boundary or an end, never ahead and never a row behind.
- README.md's three examples, the largest numbers and times, and ticks of zero and negative time.
- 10,000 and 100,000 panes, side by side, nested and as bars. Time grew about in step with the count, and 90 calls on 100,000 took at most about 3 s, with reading the input.

### For the owner to decide
Each of these does what README.md or NOTES.md says, but could hurt a user. The window is 800 by 600, and the drag begins at (400, 300) with the default settings and ticks of 100 ms, unless it says otherwise.

1. **A page goes on scrolling behind a dialog.** Move to (400, 610), just below the window, and tick three times. Add a dialog with no parent that covers the whole window. The next three ticks scroll the page by 147 more. It stops once the pointer is over the dialog, but someone who reads that a dialog "shields what's behind it" may expect it to stop at once.
2. **With a short `dwell`, a slow frame makes a sweep scroll.** With a `dwell` of 50 ms, go along y = 590 at 200 pixels a tick. All four ticks scroll, by 79 in all, though the pointer never rests.
3. **A list scrolls a minute after the last move.** A list is at (100, 300, 300, 200) in a page. Pick up at (200, 400), move to (200, 410) and rest for 60 s. Record that the wheel took the page 80 further. The list's zone is now under the pointer, and it scrolls from the second tick.
4. **A pane that can't be seen scrolls.** A strip that scrolls on x is at (0, 60, 800, 40), in a page with a 56-pixel header. With a `dwell` of 0, pick up at (400, 70), move to (400, 50), and record that the page has gone down by 50, which hides the strip. Move to (790, 55), on the header. The strip scrolls on every tick.
5. **A small resize ends a press.** While the page scrolls with the pointer at (400, 598), replace it with one that's 597 high. It stops, and pushing on to (400, 620) doesn't start it again.
6. **An offset from a rubber-band bounce is refused.** Record -12 for a page whose range begins at 0. That fails, so a drop at (400, 300) is reported at y = 300, where the screen shows 288.
7. **A grid's last step cuts its top row** if its range doesn't end on a boundary. With rows of 25, a grid at 975 in 0 to 1010 goes to 1000 and then to 1010. This is the open question in NOTES.md.
8. **What's saved can throw the view.** With a `dwell` of 0, both speeds 100 and rows of 600, move to (400, 590) and tick 59 times. Replace the grid with one that has no row size, and a tick of 1 ms scrolls it by 590. The ticket asks that what's saved lasts through a new row size.
