# A Thousand Bobbins

This is a page for watching bobbin lace being made, and for meddling with it. A curtain of lace, a meter wide, works itself downward from a thousand separate threads. You can draw a shape for it to weave, cut a thread and watch it mend, follow one thread through the lace, and keep a piece as a picture.

## The words it uses

- Each thread is wound on a **bobbin**, and bobbins are worked two at a time, as a **pair**.
- Lace is made on a **pillow**, which here is the dark velvet.
- A **pin** is a place where two pairs meet to make a stitch. Pins are in **rows**, 2 mm apart, and a **strand** is the thread that one bobbin lays at one pin.
- **Brass** pins are the ones that you can see. They hold the newest rows, and are then pulled out.
- The **working edge** is where the lace is growing, and the **hems** are its two sides.
- A **frieze** is a band of pattern, such as roses or peacocks, which the lace works when it's left alone.
- The **roller** is the bar at the top, which winds up old lace.
- Threads are white **linen**, except for the colored **silk** that replaces a snipped one.

## Running it

    stet run               # serves it at http://127.0.0.1:8080, for a browser that has WebGPU
    stet prove             # proves the claims
    stet test --scripts    # takes some 20 minutes, since the page's tests draw in software

## A first visit

1. Open the page. The lace starts to grow, unless your device asks for less motion, and then you press P to start it.
2. Dense is already chosen, so drag a short line across the velvet, just below the bobbins. It shows as gold paint.
3. Wait half a minute, while the working edge passes over your line and weaves it in solid white. Then press P to pause.
4. Press Keep, and drag a frame round the line, at least 20 mm each way. A bar shows the frame's size.
5. Press "Keep this piece". The album opens, with your piece in it.
6. Press "Open it", and then "Save picture". The browser downloads a PNG.

To look around, drag the lace, and zoom by the wheel, a pinch or the buttons. The keys 1 to 5 choose a tool, P pauses, H hurries, and F turns the friezes on and off. Ctrl+Z or Cmd+Z undoes a snip, and Escape drops a frame or lets go of a lit thread. While the lace has the focus, the arrows move it, + and - zoom, and Enter taps its middle. The keyboard only taps, so it paints in dabs and snips one thread at a time.

## Its rules

### Threads and pins

- A bobbin's starting length always equals what's left, plus what's been laid or cut off. It holds about a meter. When it runs out, a fresh one of linen starts at the same spot.
- Every thread is continuous from where it was hung in to where it was cut, and is drawn unbroken. One that crosses a hole alone is taut or gently curved, and turns back at a hem.
- A pin is never worked before its two pairs have arrived.
- A pair that has lost both threads still takes its turn. A pin to which no thread comes is passed over, so it isn't counted, and has no brass unless a fresh bobbin is hung from it. The count of pins never falls.
- The lace grows by 2.5 rows a second, or 10 in a hurry, and more slowly as you zoom in.
- The last 700 rows are kept, and the rest go onto the roller. A reload starts the curtain afresh.

### Painting

- Dense paint becomes solid cloth, a veil becomes a lighter half stitch, and open paint becomes eyelets, which are small round holes. The friezes give way round it.
- Paint goes ahead of the working edge. At most 1,024 whole rows of it are held, and the window never shows more of the pillow than can be painted.

### Following a thread

- Touching the finished lace lights all of one thread that's below the roller, and shows a card that says where its bobbin's thread has gone.
- The card says "Its start is wound on the roller." just when the roller has begun to turn and has passed that start. Until then the start has a ring, even in the few rows that the roller hides.

### Snipping and undoing

- A snip is all that's cut by one tap, one slash from press to lift, or one "Snip this thread".
- The neighbors lean in, share out their threads and darn over the loss with solid cloth, though a slash still leaves a hole. A bobbin of silk is hung in 22 rows on, or at a hem sometimes 23.
- The latest snip can be undone, with any tool, until the work has gone 15 rows past its end. That's 6 seconds at the usual pace. "Undo snip" shows just while there's one to undo, and each press takes back one more.
- An undo brings back only the threads that the snip cut, each in its own color and with as much as it had left, and no silk comes for them. Silk never comes within 15 rows' time of a cut, but any that has come during a very slow slash stays.
- A cut bobbin stays cut, so a thread comes back on a new bobbin with a new number, and its light moves with it.
- An undo changes no finished lace or paint. The thread starts again wherever the work has got to, with no brass pin, so a late undo leaves a shallow hole that's as wide as the slash.

### Framing a piece

- With Keep chosen, a drag or two taps make a frame, and a third tap begins another. No gesture then cuts, paints or lights a thread.
- A frame holds only finished lace, below the roller and above the highest unfinished row. Its sides fall on even millimeters, between 0 and 1,000 across. It grows from its first corner to at most 400 mm tall, and can't be kept under 20 mm either way.
- It's measured on the flat lace, so its sides look wavy where the curtain hangs in folds.
- A piece is a copy of each worked pin in the frame, with all its strands. A pin on the left or top side is in, and one on the right or bottom is out. A side at 0 or 1,000 mm across also takes the pins beyond it, but no frame holds the 30 pins that stand above 0 mm.
- The work waits while a frame is up or the album is open, and then goes on at its former pace. Keeping and viewing pieces change nothing in the curtain, and its keys do nothing in the album.

### The album

- It takes twelve pieces, and shows the newest first, each with the visitor's own date. It opens when a piece is kept.
- A piece never changes, and leaves only when the visitor throws it away or the browser's storage is cleared. It stays through a reload, and two tabs never overwrite each other's.
- A piece that the browser won't store is kept for the visit, and one that can't be read harms no other. The page says so of both, and both count among the twelve. Other tabs can't see the first kind, so a tab that has some may come to show more than twelve.
- An opened piece lies flat, and can be dragged, zoomed and touched. On its cards, what was wound equals what was left, here, elsewhere and cut off when the piece was kept.
- Its picture is a PNG at 4 pixels to the millimeter, with 12 mm of velvet round it, whatever the window or zoom. It's marked to print at life size.

### Presses and controls

- One tap or click acts on the lace or on a button, and never on both. It presses a button only if it came down on that button, however slow the phone is.
- For half a second after a finger or the mouse's button lifts, a press on the lace or the pillow does nothing where a button has just been. It can still be half of a pinch, and a press anywhere else works at once. A key starts no half second.
- In forced colors, every label can be read, every swatch shows its color, and it's plain which buttons are on.
- On a 375 by 700 phone with a font of up to 24 pixels, every control is wholly in the window, and none covers another. At the usual font, the hint and the toolbar reach no higher than 510.
- In a window that's 640 to 900 wide and under 420 tall, at the usual font, the card takes the heading's place. Each keeps to half of the width, and so does an opened piece's card.

## What's proved, and what's only tested

The proofs are about the program's own record of the lace, and stop short of the screen. These are the main things that they prove:

- Each bobbin's lengths add up, and no two bobbins share a number. Each strand starts where the last one ended and counts for at least the straight line between its ends, and a cut bobbin lays no more.
- No pin is worked twice, or before its pairs have arrived. Each goes into the record with its strands, and is counted just if a thread came to it. The roller takes nothing that's still below it.
- Snipping one thread cuts no other. Pairs that cross at a pin share their threads evenly, to within one, and no thread's place stays empty for more than 22 rows, or 23 at a hem.
- An undo fills just the empty places of the snip that's recorded as the latest, with the same colors and lengths, and changes no finished lace or paint.
- A card's figures add up, and each is less than a millimeter from its bobbin's. A piece and the curtain round them alike. Whether a thread's start is on the roller is worked out just as its rule says.
- A frame keeps within its limits, and frames that meet share no pin. A new piece has just the worked pins that its frame holds, and its bytes read back as that piece.
- Time changes no lace while a frame is up or the work is told that the album is open. With Keep chosen, no gesture cuts or paints. The paint never has more than 1,024 rows.
- The page erases a stored piece only after the visitor has answered yes.

Take any other rule as only tested. That includes all that the page draws or says, finding what was pointed at, which stitch goes where, which threads make up a snip and how long it can be undone, the album's storage, the pictures, and the presses and controls. It's also only tested that the record as a whole has unbroken threads, by an audit that follows every one through random visits.

Two things are checked as the program runs, and it panics if either fails. At every pin, both pairs must have arrived with thread enough, and each thread of a new piece must still have its bobbin. No proof says that it never panics.

The page has been tried only in Chromium, with touch emulated and the GPU in software. So no real phone has been tried, and the frame rate hasn't been measured.

## Its limits

- The thread that a stitch takes is an estimate, which is a tenth to a quarter more than the curve that's drawn. In open work, about one crossing in fifty is drawn level, and not over and under.
- The curtain takes roughly 150 MB. The largest piece takes about two seconds to keep or open and 3 MB to store, and its picture is 17 MB.
- The page is for a visit, and not for days. Places are drawn as 32-bit floats, so threads look frayed close up after 33 hours at the usual pace, and later look broken. The record stays exact.

## The code

It's in site/src, and world.stet is the place to start. There a `Pin` is a row and a column, and a `Turn` is the record of what was done at one, whether it was worked or passed over.

| Files | What they have |
|-|-|
| rules/ | Bobbins, stitches, the working edge, and the pillow that holds them to the rules |
| pattern/ | Friezes, paint and darns, and how they become a stitch and a place for each pin |
| lacemaker, lace | When each pin is worked, and the record of what was made |
| gesture, snips | What the latest press is doing, and the snips that can be undone |
| account, frame, piece, album | A card's figures, the frame, the copy of what's in it, and the list of twelve |
| curve, drape, fringe, spindle, journey, inspection | Shapes and motion, which need no GPU |
| viewport, curtain_camera, piece_camera | What's in the window |
| draw/ | The shaders, and a piece's two pictures |
| app, surface, controls, readouts, presses | The page, its loop of frames, and which presses count |
| keeping, viewer, shelf | The album on the page, an opened piece, and the browser's storage |
| testing/ | The helpers that tests share, and the audit |

The scripts in test/ drive Chromium themselves, for what a page test can't set up. A stored piece holds `Turn` and `Account`, so `stet check` compares any change to those with saved/.

The page uses Stet's look, icons, tooltips, shortcuts, dialogs, toasts, extra/gestures and extra/zoomable's buttons. It leaves out the `Zoomable` frame, which enlarges a finished picture, because the lace is drawn afresh at each scale, and its edges have to reach the middle, where Enter taps. The cropper has a frame of one shape, so it doesn't suit framing. `storage.records` reads everything as JSON when the page opens, so pieces are files in `Storage` instead.
