# A Thousand Bobbins

A curtain of bobbin lace, a meter wide, works itself downward in the browser. It's made of a thousand separate threads, which are crossed and twisted round pins, and you can zoom in until you see each one go over and under. Left alone, it works friezes of roses, butterflies, stars, vines, peacocks and fans.

    stet run               # serves it at http://127.0.0.1:8080, for a browser that has WebGPU
    stet prove             # proves the rules
    stet test --scripts    # takes some 20 minutes, since the page's tests draw in software

## What you can do

- **Paint** ahead of the working edge. Dense paint becomes cloth stitch, a veil becomes half stitch, and open paint becomes eyelets. The friezes give way round your sketch, or you can turn them off.
- **Snip** a hanging thread, or slash through many. The neighbors lean in, share out their threads and darn over the loss, which holds up the pins that are waiting for them. 22 rows on, or at a hem sometimes 23, a bobbin of colored silk is hung in, and wanders through the lace until it runs out.
- **Undo a snip,** with any tool, for 6 seconds at the usual pace. Press it again for the snip before.
- **Touch** the finished lace to light one thread's journey, and to see its bobbin's account.
- **Keep** a piece of the finished lace. Frame it by a drag, or by taps at two corners, and a copy goes into the album.
- **Open the album** to see your pieces, newest first. An opened one lies flat, and can be dragged, zoomed, touched and saved as a picture.
- **Look around** by dragging the lace, and zoom by the wheel, a pinch or the buttons. The work slows as you lean in.

The keys 1 to 5 choose a tool, P pauses, H hurries, F turns the friezes on and off, Ctrl+Z or Cmd+Z undoes a snip, and Escape drops a frame. While the picture has the focus, the arrows move it, + and - zoom, and Enter taps the ring in its middle.

## Its rules

These three are proved of the whole numbers in site/src/rules, which no other code can change except through that folder's methods.

1. **Each bobbin's starting length is what's left, plus what's been laid or cut off.** None of those is ever negative, and what's laid is the sum of the strands that the bobbin gave out. No strand counts for less than the straight line between its ends.
2. **A pin is never worked before its two pairs have arrived.** The pillow accepts a pin exactly when they have, and their bobbins have thread enough for any way through the stitch. That pin alone then has its turn, and only those two pairs move on. A pin whose pairs have arrived hasn't had its turn yet, and every higher pin that needs either pair has. The pair that's farthest behind never waits for another.
3. **Every thread is continuous from where it was hung in to where it was cut.** Each strand starts where the last one ended, and a cut bobbin lays no more. Every bobbin that arrives at a pin lays one strand and leaves again, and no other bobbin is touched.

The owner has added these. The table below says how far each is proved.

4. **A pin counts as worked only if a thread was laid at it.** A pair that has lost both threads still takes its turn, so a slash leaves a hole. A pin to which no thread comes is passed over. The tally leaves it out, and never falls, even as the roller takes lace. No brass pin is shown there, unless a fresh bobbin is hung from it.
5. **Every thread is drawn unbroken.** One that crosses a hole alone is taut or gently curved, and joins the lace at both ends.
6. **A lit journey can be followed to its start, or else its card says "Its start is wound on the roller."** It says so just when the roller has begun to turn, and has passed the place where the thread was hung in.
7. **A sketch holds whole rows, and never more than 1,024,** since all are sent to the GPU.
8. **A kept piece is exactly the lace that was framed, and never changes.** It holds each worked pin that stands in the frame as the lace lies flat, with every strand laid there, whole. A pin on the left or top side is in, and one on the right or bottom is out. A side at 0 or 1,000 mm across also takes every worked pin beyond it, in the frame's rows. It leaves the album only when the visitor throws it away.
9. **Keeping and viewing pieces changes nothing in the curtain.** The work waits while a frame is up or the album is open, and then goes on at its former pace.
10. **On a piece's card, what was wound equals what's left, here, elsewhere and cut off,** as they stood when the piece was kept.
11. **A frame holds only finished lace.** Its sides fall on even millimeters, between 0 and 1,000 across, below the roller and above the highest unfinished row. It's at most 400 mm tall, and can't be kept under 20 mm either way.
12. **The album takes twelve pieces,** which stay in this browser through a reload. Two tabs never overwrite each other's. One that the browser won't store is kept for the visit, and one that can't be read harms no other. The page says so of both.
13. **A picture is a PNG at 4 pixels to the millimeter,** with 12 mm of velvet round the frame, whatever the window or zoom.
14. **Undoing a snip brings back only the threads that it cut,** each in its own color, with just as much as it had left. No silk comes in their place. It changes no finished lace, paint or kept piece, and a snip that isn't undone goes on as it would have. A snip is all that was cut by one tap, one slash from press to lift, or one "Snip this thread".
15. **The latest snip can be undone until the work has gone 15 rows past its end.** That's 6 seconds at the usual pace and 1.5 in a hurry. It's longer close up, and the time doesn't run while the work is paused or waiting. The button shows just while there's a snip to undo, and undoing does nothing while the album is open.
16. **One tap or click acts on the lace or on a button, and never on both.** It presses a button only if it came down on that button, however slow the phone is.
17. **For half a second after a press makes a button go, a press where that button was does nothing to the lace or the pillow.** A press anywhere else works at once, and so does one on a button that's still there.
18. **The controls work in forced colors, and with large text.** Every label can be read, every swatch shows its color, and it's plain which buttons are on. On a 375 by 700 phone with a font of up to 24 pixels, every control is wholly in the window, and none covers another. At the usual font, the hint and the toolbar reach no higher than 510.
19. **On a phone on its side, the heading and the card together take at most half of the width.** That's in a window that's 640 to 900 wide and under 420 tall, at the usual font. The card takes the heading's place, and an opened piece's card keeps to half too.

### What else is proved, and where each proof stops

The proofs stop short of the screen. So in every row, it's only tested that the page draws the right thing, shows each figure under its own label, and finds the thread or place that was pointed at.

The *record* is the program's list of finished pins, strands and cut bobbins, from which the lace is drawn. A *gap* is the empty place that a cut thread leaves. It moves down through the stitches until it's filled.

| Proved | Only tested |
|-|-|
| Neighbors close ranks. Where two pairs meet, they leave with their threads shared evenly, to within one. | Which stitch goes where, that pairs meet in all but an eyelet, and the order that each leaves its threads in. That the pins round a loss lean in and darn it. |
| No two bobbins share a number, whether they're at work or cut, and a number is never used again. Looking one up finds that bobbin, if it's still kept. | That the light covers just the touched thread, until the last of it is on the roller. |
| A snip of a hanging thread cuts that one and no other, and its bobbin goes into the record. | That every thread at work hangs from the end of its last strand. |
| A gap starts where its thread was cut, and remembers that thread's color and what was left of it. An undo fills just the open gaps of the latest snip, each with that color and length, from where the gap has got to. | Which threads make up a snip, and which snip is the latest. That the light moves to the new bobbin, and that no darn or silk follows. A very slow slash may have some silk already, which stays. |
| An undo changes no other bobbin or gap, no finished lace and no paint. | That a snip that isn't undone goes on as it would have. |
| The check for old snips drops each finished snip that's recorded as over 15 rows old. It keeps a younger one that has a thread to bring back, and the latest that it leaves always has one. | Rule 15 as a visitor meets it: that the check runs as the work goes on, that a snip's time starts at the tap or the lift, and that the button shows just that long. That silk never comes within that time of a cut. |
| No gap is carried more than 22 rows past the first pin that missed its thread. At a hem that can be 23, since the outermost pairs have no pin in odd rows. The code that hangs in silk leaves younger gaps alone. | That only an undo fills one sooner, and that the work keeps going, so that those rows are reached. |
| A bobbin that's too short for its pin gives way to one of linen, at the same spot, and goes into the record. | That it stays there until its thread is on the roller. |
| A pin doesn't begin until the stitches that bring its two pairs have had their time. | That no strand is drawn until the one before it is finished. |
| Each pin that's worked or passed over goes into the record. Each of its strands runs from where that thread last ended, and is as long as what came off the bobbin. The roller takes no strand or cut bobbin that's still below it. | That the record as a whole has unbroken threads of the right lengths, and that a thread at work never leads into the roller. |
| Each figure on a card, in the curtain or in a piece, is less than a millimeter from its bobbin's, and they add up. A piece has a card for just the threads that are in it. | |
| The count of pins goes up by one for each pin that a thread came to, and nothing else changes it. The record says that a pin holds thread just if a bobbin leaves it. | That brass stands at just the recent pins that hold thread. |
| A card has the line about the roller just when the roller has turned and passed its thread's start. | That the light reaches the start otherwise. |
| A sketch holds whole rows, and at most 1,024. | That it grows to hold what's painted. |
| A frame is between 0 and 1,000 mm across, at most 400 tall, below the roller and above every unfinished row. Corners that break none of those rules are taken as they are. It can be kept just when it's at least 20 mm each way. | Where it stops when its corners break a rule. |
| Frames that meet share no pin. One that spans the curtain holds every pin in its rows, however far past a hem, and dividing it loses none. | That such pins are in its picture. |
| A new piece has just the worked pins of the record that its frame holds, each with all its strands. Its label's length is their sum, rounded down. | That it's made from the frame that's up, and never changes afterward. Its label's counts of pins and threads. |
| A piece's bytes read back as that piece, and so do those of the file that holds them. | That the browser's gzip and storage give the bytes back, and that a damaged file is noticed. |
| While a frame is up or the album is open, time changes no bobbin or lace. In the album, an undo does nothing. With the Keep tool, no gesture cuts or paints. | That the curtain knows when the album is open, that its keys do nothing there, and that the work then goes on as before. |
| The page erases a stored piece only after the visitor has answered yes, and otherwise writes to storage only to store a piece. | That it erases the piece that was asked about, that a new piece never overwrites another, and that tabs take turns. |
| Adding a piece to the album's list, or throwing one away, leaves the others as they were. One that's only for this visit leaves the list only after a yes. | That the list shows every stored piece, including other tabs'. It's read afresh from the browser, so a piece that the browser has cleared goes with no question. That a thirteenth is refused, and the newest comes first. |

An audit follows every thread through the record. The tests run it after random snips, through random visits that mix painting, snipping, undoing and touching, and as lace goes onto the roller, up to row 1,200. Random snips, waits and undos are also compared with a plain list of what was cut.

These are only tested too:

- How much more than the straight line a stitch takes. That's an estimate from the distance and the twists. It's about a tenth more than the curve that's drawn in net, and a quarter more in the middle of an eyelet.
- That threads go over and under where they cross, in a stitch that has all four and isn't crowded. In open work, about one crossing in fifty is drawn level.
- Rule 5, that threads are drawn unbroken and lone ones taut. That's tried after random slashes.
- Rule 13. A test unpacks a saved PNG, and finds each of the piece's strands in it.
- Rule 16. Scripts bring up each button under a finger, in Chromium with touch emulated. No real phone has been tried.
- Rule 17. Tests click and drag wherever a button has gone, just before the half second is up and just after.
- Rule 18. A script measures the controls at each font, and reads their colors from pictures in Chromium's light and dark forced colors.
- Rule 19. Tests measure the heading and both cards at nine widths.
- The picture and the page's text. Tests open it with a GPU, and look for the lace, chalk, paint, pins, bobbins, silk, roller and lit thread. That GPU is in software, so the frame rate on a real one hasn't been measured.

Two things are checked as the program runs, and it panics if either fails. At every pin, both pairs must have arrived with thread enough for the stitch. When a piece is kept, each of its threads must still have its bobbin. No proof says that the program never panics.

## Choices that the brief left open

- A bobbin holds about a meter. When it runs out it's cut off, and a fresh one of linen starts at the same spot.
- Rule 3 still holds after an undo, so a cut bobbin stays cut. What was cut off it goes back to work on a new bobbin, with a new number, and a light that was on the old one moves to it. If the work hasn't moved, it starts just where the thread was cut. Otherwise it starts where its gap has got to, with no brass pin, and the rows that were worked without it stay as they are, so a late undo leaves a shallow hole, as wide as the slash.
- Silk never comes within 15 rows' time of a cut. But a slash can be drawn out for so long that its first threads have their silk before it's undone. That silk stays, and the other threads come back.
- A thread is lone at a pin that no other comes to. It still goes from pin to pin, so it bends in its last row or two, where a darn's rim draws the pins aside, and it turns back at a hem.
- The last 700 rows are kept, which takes roughly 150 MB. A journey is entire if all of it that hangs below the roller is lit. The roller hides up to five rows that it has yet to wind, so a thread that starts there has its ring drawn over the roller.
- At the usual pace, a sketch goes onto the roller under five minutes after it's worked. A reload starts the curtain afresh, and only the album lasts.
- The page is for a visit, and isn't an exhibit that runs for days. Places are drawn as 32-bit floats, so close up, threads look frayed by 300,000 rows, which is 8 hours in a hurry or 33 at the usual pace. They look broken by a million. The whole numbers that the rules use stay exact.
- Paint takes up to about 1,000 rows ahead of the edge, and the window never shows more than that.
- The keyboard only taps, so it paints a line as a row of dabs, and snips one thread at a time.
- Rule 17's half second starts as a finger or the mouse's button lifts, and not at a key. It covers any button that goes or moves in that time, such as the rest of a card's. An ignored finger can still be half of a pinch.
- Keeping a piece opens the album to show it, so the work goes on waiting until the visitor goes back.
- A frame is measured on the flat lace, so its sides are drawn wavy where the curtain hangs in folds. It grows from the corner where it began. With Keep chosen, a tap sets a corner and lights no thread, and a third tap begins a new frame.
- Only the hems take pins from beyond a frame. The first frieze draws 30 pins a little above 0 mm, and no frame holds those.
- A piece that can't be read, or that's only for this visit, counts among the twelve. Other tabs don't know of the second kind, so a tab that has some may come to show more than twelve.
- A piece's date is the visitor's own on the day that it was kept. Its picture is marked to print at life size.
- The largest piece takes about two seconds to keep or to open, and 3 MB to store. Its picture is 17 MB.

## The code

It's in site/src, and world.stet is the place to start.

| | |
|-|-|
| rules/ | Bobbins, stitches, the working edge, and the pillow that holds them to the rules |
| pattern/ | Friezes, the visitor's sketch and darns, and how they become a stitch and a place for each pin |
| lacemaker.stet, lace.stet | When each pin is worked, and the record of what was made |
| snips.stet | The snips that can still be undone |
| frame.stet, piece.stet, album.stet | The frame, the copy of what's in it, and the rules for having twelve |
| curve.stet, drape.stet, fringe.stet, spindle.stet, journey.stet, camera.stet, inspection.stet | Shapes and motion, which need no GPU |
| draw/ | The shaders, and a piece's two pictures |
| app.stet, surface.stet, controls.stet, readouts.stet | The page |
| presses.stet | Which taps and clicks count, as buttons come and go |
| keeping.stet, viewer.stet, shelf.stet | The album on the page, an opened piece, and the browser's storage |

The scripts in test/ drive Chromium themselves, for what a page test can't set up.

A stored piece holds the record's own types, so after a change to `Turn` or anything in it, `stet check` compares them with saved/.

The page uses Stet's look, icons, tooltips, shortcuts, dialogs, toasts, extra/gestures and extra/zoomable's buttons. It leaves out the `Zoomable` frame, which enlarges a finished picture that has edges. This one has no bottom, and is drawn afresh at each scale. An opened piece is drawn afresh too, and zoomable's rules wouldn't let its edges come to the middle, where Enter taps. The cropper moves a picture under a frame of one shape, so it doesn't suit framing. `storage.records` reads everything as JSON when the page opens, so pieces are files in `Storage` instead.
