# Reviews

## 2027-01-08, of 120b8ed

**No bug was found.** Five things below are for the owner to decide.

### What was tried

- **The built page in Chromium, with a mouse, keys and fingers.** A shaky tap, a slash that returns to its start, and one lifted over the toolbar. Ctrl+Z with Caps Lock, on Russian and German keyboards, after "Snip this thread", and in the album. The album opening under a finger, and Escape through each dialog.
- **The album.** A piece of 1,000 by 400 mm took under 3 seconds to keep. It was opened in a second tab, and thrown away in the first meanwhile.
- **Undoing.** After 0 to 6 seconds, and after slashes that lasted 1 to 10 seconds, at both paces. All 1,000 threads were cut and undone 120 times, up to row 1,328. Their colors and lengths came back exactly, the audit passed, and full-width pieces could still be kept.
- **The controls,** with "Undo snip" showing, in 15 windows from 320 by 568 to 1280 by 800. No button covered another or left the window.

The GPU was in software, and no other browser was tried.

### For the owner to decide

Each starts on the first screen, at 1280 by 800. The slash is the ticket's, from (510, 445) to (770, 445).

1. **Should one click too many on "Undo snip" be ignored?** The button goes at once, so the next click lands on the pillow. Snip a thread, choose Dense, and double-click the button. The thread comes back, but a dab of paint is left at (640, 689), and paint can't be undone. With Snip chosen, after zooming in twice, the second click cuts a thread, so there are still 999 at work.
2. **Should a thread that's back count as the same thread?** README.md says that it goes on a new bobbin, and a visitor can tell. Touch (640, 250), press "Snip this thread", undo, and touch there again. The thread looks whole, but its card says "Left 0" and "Cut off 564", and "Snip this thread" is disabled. The light covers only the part above the cut. Likewise, the piece in the ticket's case 1 is labeled 356 threads, where the same lace with no snip has 234.
3. **Is the hole that a late undo leaves acceptable?** README.md calls it narrow, but it's as wide as the slash, about 120 mm. An undo after 2 seconds leaves 82 pins unworked, and one after 5 leaves 170. The start of a darn stays at each end.
4. **Should an undo bring back all of a slow slash?** README.md says that silk which has come stays. Slash evenly from (310, 445) to (910, 445) over 8 seconds, and undo 5 seconds after the lift: 34 bobbins stay red silk. A slash of 6 seconds came back whole. In a hurry, a slash of 3 seconds that's undone 1 second later leaves 105. The page doesn't say that the undo was partial.
5. **Should a frame that starts at 0 mm take the whole left hem?** Snip the leftmost thread, and go on for 25 seconds. The hem leans out by up to half a millimeter, where rule 11 lets no frame reach. A piece at 0 to 1,000 mm across and 220 to 320 down then has 12,475 of the 12,487 pins worked there, and lacks 12 of its hem's.

### What's called proved

These four slips were made together in a copy, and `stet prove` still passed:

- The work doesn't forget old snips as it goes.
- A tap's snip is recorded as 14 rows older than it is.
- Reading the browser's storage drops every stored piece from the album's list.
- A piece's label counts one pin too many.

README.md called the first three proved, and didn't mention the fourth. A fifth slip, which erased a stored piece without asking, was refused.

## 2027-01-08, a second review, of 5644a54

**One bug was found.** Four more things are for the owner to decide.

### The bug: one touch on the lace can cut the thread

**Input.** On a 375 by 700 touch screen, pause the first screen, with Dense still chosen. Tap the lace once with a finger, at (100, 124). It doesn't happen every time, so press Escape and tap again, anywhere from (40, 124) to (157, 124).

**The right answer.** The thread is lit, and 1,000 are still at work. SPEC.md says that touching the finished lace lights a thread, and the visitor has neither chosen the scissors nor pressed a button.

**What it did.** The card opened under the finger, and the same tap pressed its "Snip this thread". The tally fell to 999, and the card said "Left 0" and "Cut off 785". The browser's events were a `pointerdown` and a `pointerup` on the canvas, and then a `click` on the button.

A tap presses two other buttons that it brings up, too. The table counts the taps that went wrong, in Chromium with touch emulated. The last column has its CPU throttled four times, to stand for a slower phone.

| One tap | What went wrong | Full speed | Throttled |
|-|-|-|-|
| As above | The thread was cut. | 2 of 40 | 21 of 40 |
| On that phone with Keep chosen, on lace that's been dragged down to (309, 537) | "Cancel" was pressed, so the corner was dropped. | 1 of 30 | 18 of 30 |
| At 1280 by 800 with Snip chosen, on bobbins that have been dragged down to (640, 689) | "Undo snip" was pressed, so the snip was taken back. | Not tried | 7 of 20 |

Those runs skipped the GPU's draw calls, which are slow in software. With nothing skipped or throttled, 1 touch in 25 cut its thread. Unlike question 1 above, this takes no second tap.

### What else was tried

All but the hem in question 9 was in the built page, in Chromium, with the GPU in software. No real phone or other browser was tried.

- **The browser's own storage,** when it's blocked, over its quota, and cleared during a visit. A piece that was kept by the version before "Undo snip" still opens.
- **Losing a piece by accident.** On a phone, "Throw it away" comes up right over "Throw away", but it ignores a second tap for about half a second. Holding Enter down threw nothing away.
- **Saved pictures,** at four pixel densities and in four time zones. The files were the same byte for byte, and each was named for the visitor's own date.
- **Crashing the GPU's process,** with the curtain showing and in the middle of a save. The lace and paint came back, and the picture was unchanged. After a second crash Chromium gave no GPU back, and the save waited with no notice for the minute that it was watched.
- **Other ways in:** keeping and opening a piece by the keyboard alone, a pen, the right button, a pinch whose fingers meet, a canceled touch, and leaving the page and coming back.
- **Memory.** The heap stayed at 141 MB up to row 2,500. Opening the largest piece took it to 216 MB, and seven more openings added nothing.

### For the owner to decide

6. **Should the toolbar work in high contrast, and with large text?** With forced colors on, choose Snip. The three silks that aren't chosen are blank buttons. In a light theme, the labels of whatever is pressed, such as Snip, Friezes and Pause, are cream on near white and can't be read. With the browser's font at 24 pixels on a 375 by 700 phone, most of the Keep button is off the screen.
7. **Is a small phone on its side meant to work?** At 667 by 331, the heading leaves a strip of lace about 60 pixels tall. Touch it, and the card covers nearly all of that, so the lit journey can't be seen until the lace is dragged down.
8. **Should the album warn that the browser may clear it?** README.md names this gap, but the page doesn't. Keep two pieces, clear the site's data, and open the album. It says "There's nothing here yet", as if none had been kept.
9. **Question 5 needs no snip.** Paint Open down the left hem, from 280 to 400 mm. Its eyelets push pins as far as 2.7 mm past 0, so a piece at 0 to 1,000 mm across and 240 to 440 down lacks 28 of the 25,130 pins worked there.
