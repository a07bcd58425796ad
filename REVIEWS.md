# Reviews

## 2027-01-08, of 120b8ed

**No bug was found.** Five things below are for the owner to decide.

### What was tried

- **The built page in Chromium, with a mouse, keys and fingers.** A shaky tap, a slash that returns to its start, and one lifted over the toolbar. Ctrl+Z with Caps Lock, on Russian and German keyboards, after "Snip this thread", and in the album. The album opening under a finger, and Escape through each dialog.
- **The album.** A piece of 1,000 by 400 mm took under 3 seconds to keep. It was opened in a second tab, and thrown away in the first meanwhile.
- **Undoing.** After 0 to 6 seconds, and after slashes that lasted 1 to 10 seconds, at both paces. All 1,000 threads were cut and undone 120 times, up to row 1,328. Their colors and lengths came back exactly, the audit passed, and full-width pieces could still be kept.
- **The controls,** with "Undo snip" showing, in 15 windows from 320 by 568 to 1280 by 800. No button covered another or left the window.

The GPU was in software, and no other browser was tried.

### For the owner to decide

Each starts on the first screen, at 1280 by 800. The slash is the ticket's, from (510, 445) to (770, 445).

1. **Should one click too many on "Undo snip" be ignored?** The button goes at once, so the next click lands on the pillow. Snip a thread, choose Dense, and double-click the button. The thread comes back, but a dab of paint is left at (640, 689), and paint can't be undone. With Snip chosen, after zooming in twice, the second click cuts a thread, so there are still 999 at work.
2. **Should a thread that's back count as the same thread?** README.md says that it goes on a new bobbin, and a visitor can tell. Touch (640, 250), press "Snip this thread", undo, and touch there again. The thread looks whole, but its card says "Left 0" and "Cut off 564", and "Snip this thread" is disabled. The light covers only the part above the cut. Likewise, the piece in the ticket's case 1 is labeled 356 threads, where the same lace with no snip has 234.
3. **Is the hole that a late undo leaves acceptable?** README.md calls it narrow, but it's as wide as the slash, about 120 mm. An undo after 2 seconds leaves 82 pins unworked, and one after 5 leaves 170. The start of a darn stays at each end.
4. **Should an undo bring back all of a slow slash?** README.md says that silk which has come stays. Slash evenly from (310, 445) to (910, 445) over 8 seconds, and undo 5 seconds after the lift: 34 bobbins stay red silk. A slash of 6 seconds came back whole. In a hurry, a slash of 3 seconds that's undone 1 second later leaves 105. The page doesn't say that the undo was partial.
5. **Should a frame that starts at 0 mm take the whole left hem?** Snip the leftmost thread, and go on for 25 seconds. The hem leans out by up to half a millimeter, where rule 11 lets no frame reach. A piece at 0 to 1,000 mm across and 220 to 320 down then has 12,475 of the 12,487 pins worked there, and lacks 12 of its hem's.

### What's called proved

These four slips were made together in a copy, and `stet prove` still passed:

- The work doesn't forget old snips as it goes.
- A tap's snip is recorded as 14 rows older than it is.
- Reading the browser's storage drops every stored piece from the album's list.
- A piece's label counts one pin too many.

README.md called the first three proved, and didn't mention the fourth. A fifth slip, which erased a stored piece without asking, was refused.
