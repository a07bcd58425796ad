@import "stet/look";
@palette { color: #d9b26a; gray: cool }

:root {
  --font-heading: "Iowan Old Style", Palatino, Georgia, serif;

  /* These two are used at several strengths. The gold is the palette's. */
  --gold: 217 178 106;
  --navy: 9 17 40;
  --linen: #f6efdd;
  --faded-linen: #d9c9a6;
  --plate: rgb(var(--navy) / 94%);
  --plate-rim: rgb(var(--gold) / 33.3%);
}

html, body { margin: 0; height: 100%; overflow: hidden; background: #0b1530; }
main { position: fixed; inset: 0; color: var(--linen); }
canvas { position: absolute; inset: 0; width: 100%; height: 100%; touch-action: none; cursor: crosshair; outline-offset: -2px; }
.aim { display: none; position: absolute; inset: 0; margin: auto; width: 0.75rem; height: 0.75rem; border-radius: 50%; box-shadow: 0 0 0 2px #f5b84d, 0 0 0 4px rgb(var(--navy)); pointer-events: none; }
canvas:focus-visible + .aim { display: block; }

.plate { padding: 0.4rem; border: 1px solid var(--plate-rim); border-radius: 0.8rem; background: var(--plate); box-shadow: 0 0.3rem 1.4rem #0009; }
.no-gpu { position: absolute; inset: 45% 0 auto; text-align: center; }

.swatch { width: 0.95rem; height: 0.95rem; border-radius: 50%; box-shadow: 0 0 0 1px #f5b84d99; }
.swatch.dense { background: #cc9e5c; }
.swatch.veil { background: #804d6b; }
.swatch.open { background: #05404d; }
.swatch.linen { background: var(--linen); }
.swatch.madder { background: #fa404d; }
.swatch.saffron { background: #ffb324; }
.swatch.woad { background: #40a8ff; }
.swatch.fern { background: #4dd980; }

/* ## The toolbar

   From the top it has "Back to the bobbins", the hint or the frame's bar, and the tools. Beside or
   under it is the bottom row, with "Album" on the left and the zoom buttons on the right. */

.toolbar { position: absolute; left: 0; right: 0; display: grid; justify-items: center; gap: 0.4rem; pointer-events: none; }
.toolbar .plate { --gap: 0.4rem; justify-content: center; pointer-events: auto; }
.toolbar > button { pointer-events: auto; }
.toolbar > button:not(.primary) { border-color: var(--plate-rim); background: var(--plate); }
.toolbar .undo { width: fit-content; background: var(--plate); box-shadow: inset 0 0 0 1px rgb(var(--gold)); }
.toolbar .segmented { background: none; }
.toolbar [aria-pressed=true] { background: rgb(var(--gold) / 18%); box-shadow: inset 0 0 0 1px rgb(var(--gold) / 60%); color: var(--linen); }
.hint { margin: 0 0.5rem; padding: 0.1rem 0.8rem; border-radius: 1rem; background: rgb(var(--navy) / 75.3%); font: italic 1rem/1.4 var(--font-heading); text-align: center; }
.framing { flex-wrap: nowrap; padding-left: 0.8rem; }
.framing p { display: grid; min-width: 7.6rem; margin: 0; line-height: 1.15; white-space: nowrap; font-variant-numeric: tabular-nums; }
.framing small { font-size: 0.75rem; color: var(--faded-linen); }

/* Phones have smaller controls. So do short windows that are a little wider, or the toolbar would
   cover the card. These are the last two layouts below. */
@media (width <= 42rem), (width <= 52rem) and (height < 26.25rem) {
  .toolbar { gap: 0.2rem; }
  .toolbar .plate { --gap: 0.2rem; padding-block: 0.125rem; }
  .toolbar .tools { padding-inline: 0.15rem; }
  .toolbar .segmented { padding: 0; }
  .toolbar button { flex: none; gap: var(--button-gap); padding-inline: var(--button-padding); font-size: 0.875rem; }
  .hint { font-size: 0.95rem; }
}

/* ## Where its buttons go

   A window has just one of these four layouts. "Undo snip" comes and goes by itself, so it's put
   where it moves no other control. The toolbar is `crowded` when it has both "Back to the bobbins"
   and the frame's bar.

   Layout       "Undo snip"                "Back to the bobbins"
   wide         above the toolbar          top of the toolbar
   middling     middle of the bottom row   top of the toolbar
   phone        middle of the bottom row   top of the toolbar
     crowded    among the tools            bottom row, beside "Album"
   large text   middle of the bottom row   top of the toolbar */

.toolbar {
  --above-bottom-row: 3.1rem;
  --under-bottom-row: 0.35rem;

  /* The zoom buttons are wider than "Album", so the middle of the space is a little to the left. */
  --middle-of-bottom-row: auto 2rem var(--under-bottom-row) 0;
}

/* Wide: the tools fit between "Album" and the zoom buttons. */
@media (width > 64rem) {
  .toolbar { bottom: 0.6rem; }
  .to-album { position: fixed; bottom: 0.5rem; left: 0.5rem; }
  .undo { position: absolute; inset: auto 0 calc(100% + 0.4rem); margin-inline: auto; }
}

/* Middling */
@media (52rem < width <= 64rem), (42rem < width <= 52rem) and (height >= 26.25rem) {
  .toolbar { bottom: var(--above-bottom-row); margin-inline: 0.4rem; }
  .to-album { position: fixed; bottom: 0.5rem; left: 0.5rem; }
  .undo { position: fixed; inset: var(--middle-of-bottom-row); margin-inline: auto; }
}

/* Phone: there's no room for a fourth row, so a crowded toolbar moves its top one down. */
@media (20rem <= width <= 42rem), (42rem < width <= 52rem) and (height < 26.25rem) {
  .toolbar { bottom: var(--above-bottom-row); margin-inline: 0.4rem; }
  .to-album { position: fixed; bottom: var(--under-bottom-row); left: 0.5rem; }
  .toolbar:not(.crowded) .undo { position: fixed; inset: var(--middle-of-bottom-row); margin-inline: auto; }
  .crowded .undo { min-height: 0; }
  .crowded .back { position: fixed; bottom: var(--under-bottom-row); left: var(--right-of-album); }
  .toolbar button { min-width: 2.1rem; height: 2.375rem; }

  @media (width > 22rem) {
    .toolbar { --button-gap: 0.25rem; --button-padding: 0.4rem; --right-of-album: 5.9rem; }
  }

  @media (width <= 22rem) {
    .toolbar { --button-gap: 0.15rem; --button-padding: 0.2rem; --right-of-album: 4.7rem; }
    .framing p { min-width: 0; }
  }
}

/* Large text makes a phone this narrow. The toolbar grows upward, and wraps if it has to. */
@media (width < 20rem) {
  .toolbar { --above-bottom-row: 2.5rem; --button-gap: 0.15rem; --button-padding: 0.2rem; }
  .toolbar { bottom: var(--above-bottom-row); margin-inline: 0.2rem; }
  .to-album { position: fixed; bottom: var(--under-bottom-row); left: 0.2rem; }
  .undo { position: fixed; inset: var(--middle-of-bottom-row); margin-inline: auto; }
  .zoomable-buttons { right: 0.2rem; }

  .toolbar button { min-width: max(1.5rem, 32px); height: auto; min-height: 2rem; }
  .zoomable-buttons > button { width: max(1.5rem, 32px); }
  .toolbar .segmented { flex: initial; flex-wrap: wrap; justify-content: center; }
  .toolbar [aria-label=Tool] { flex: 1 1 100%; }
  .toolbar [aria-label=Tool] button { flex: 1; flex-direction: column; gap: 0; min-width: fit-content; padding-top: 0.25rem; }
  .hint { margin: 0; padding-inline: 0.4rem; line-height: 1.2; }
  .framing { flex-wrap: wrap; padding-inline: 0.4rem; }
  .framing p { flex: 1 1 100%; min-width: 0; text-align: center; }

  /* The bottom row has room for the words, but not for their icons too. */
  :is(.to-album, .undo) .glyph { display: none; }
}

/* ## The heading and the card */

.heading, .thread { position: absolute; padding: 0.6rem 0.9rem; }
.heading h1 { margin: 0; font: italic 1.45rem/1.2 var(--font-heading); letter-spacing: 0.01em; }
.tally { display: flex; justify-content: space-between; margin: 0; padding: 0; list-style: none; font-size: 0.78rem; font-variant-numeric: tabular-nums; color: var(--faded-linen); }
.tally li { margin: 0; }
.heading p { margin: 0.35rem 0 0; padding-top: 0.35rem; border-top: 1px solid rgb(var(--gold) / 20%); font: italic 0.92rem/1.3 var(--font-heading); }

.thread h2 { display: flex; align-items: center; gap: 0.5rem; margin: 0; font: italic 1.15rem/1.4 var(--font-heading); }
.thread dl { display: grid; grid-template-columns: 1.5fr 1fr 1fr 0.9fr; gap: 0; margin: 0.3rem 0 0.6rem; text-align: center; }
.thread dl > div { display: block; position: relative; }
.thread dl > div + div::before { content: "+"; position: absolute; left: -0.3em; bottom: 0; color: rgb(var(--gold)); }
.thread dl > div:nth-child(2)::before { content: "="; }
.thread dt { font-size: 0.75rem; color: var(--faded-linen); }
.thread dd { margin: 0; font-variant-numeric: tabular-nums; }
.thread p { margin: 0 0 0.6rem; font: italic 0.92rem/1.3 var(--font-heading); }
.thread.in-piece dl { grid-template-columns: 1.6fr 1fr 1fr 1.4fr 1fr; }

/* A window has just one of these four layouts too. In the first, each has a corner. In the rest,
   the card takes the heading's place. */
@media (width > 56.25rem), (width > 42rem) and (height >= 26.25rem) {
  .heading { top: 0.6rem; left: 0.6rem; width: 19.5rem; }
  .thread { top: 0.6rem; right: 0.6rem; width: 19.5rem; }
}

/* On a phone on its side, half of the lace stays clear. */
@media (40rem <= width <= 56.25rem) and (height < 26.25rem) {
  .heading, .thread { top: 0.6rem; width: min(19.5rem, 50% - 0.7rem); }
  .heading, .thread:not(.in-piece) { left: 0.6rem; }
  .thread.in-piece { right: 0.6rem; padding-inline: 0.5rem; }
  main:has(.thread) .heading { display: none; }
}

/* On an upright phone, they span the top. */
@media (20rem <= width < 40rem), (40rem <= width <= 42rem) and (height >= 26.25rem) {
  .heading, .thread { inset: 0.6rem 0.6rem auto; }
  main:has(.thread) .heading { display: none; }
}

/* With large text they do too, and a piece's five figures take two rows. */
@media (width < 20rem) {
  .heading, .thread { inset: 0.3rem 0.3rem auto; padding: 0.4rem 0.5rem; }
  .thread button { padding-inline: 0.4rem; }
  .thread.in-piece dl { grid-template-columns: 1.2fr 1.1fr 0.9fr; }
  .thread.in-piece dl > :first-child { grid-row: span 2; }
  main:has(.thread) .heading { display: none; }
}

/* ## The album, and an opened piece */

dialog { border: 1px solid var(--plate-rim); background: rgb(var(--navy)); color: var(--linen); }
.toasts { --toasts-inset: 0.6rem 0.6rem auto auto; }

.album > header { position: sticky; top: 0; z-index: 1; margin: 0; padding-block: 0.9rem; background: inherit; }
.album { padding-top: 0; width: 62rem; max-width: calc(100vw - 1.2rem); }
.album h2 { margin: 0; font: italic 1.45rem/1.2 var(--font-heading); }
.album ul { display: grid; grid-template-columns: repeat(auto-fill, minmax(min(16rem, 100%), 1fr)); gap: 1.4rem 1rem; margin: 0; padding: 0; list-style: none; outline: none; }
.album li { display: grid; align-content: start; gap: 0.5rem; margin: 0; }
.album p { margin: 0; }
.album .unreadable { display: grid; place-content: center; font: italic 1rem var(--font-heading); }
.album img, .album .unreadable { width: 100%; aspect-ratio: 3 / 2; border-radius: 0.5rem; background: #0b1734; object-fit: contain; }
.album .opener { position: relative; display: grid; grid-template-columns: 100%; padding: 0; }
.album .opener span { position: absolute; right: 0.4rem; bottom: 0.4rem; padding: 0.2rem 0.7rem; border: 1px solid rgb(var(--gold) / 60%); border-radius: 1rem; background: var(--plate); font-size: 0.85rem; }
.piece-label h3 { margin: 0; font: italic 1.15rem/1.3 var(--font-heading); }
.piece-label small { display: inline; margin-left: 0.3rem; font: 0.78rem var(--font-sans); color: var(--faded-linen); }
.piece-label p { margin: 0; font-size: 0.78rem; color: var(--faded-linen); }

.viewer { display: flex; flex-direction: column; gap: 0; width: 100vw; max-width: none; height: 100dvh; max-height: none; margin: 0; padding: 0; border: 0; border-radius: 0; }
.viewer > header { margin: 0; padding: 0.5rem 0.9rem; border-bottom: 1px solid var(--plate-rim); }
.viewer .velvet { position: relative; flex: 1; min-height: 0; margin: 0; }
.viewer canvas { cursor: grab; }

/* ## Forced colors

   The browser's colors replace the page's, and shadows aren't drawn. */

@media (forced-colors: active) {
  .swatch, .aim { forced-color-adjust: none; }
  .swatch { box-shadow: 0 0 0 1px Canvas, 0 0 0 2px CanvasText; }
  .hint { background: Canvas; }
  .toolbar [aria-pressed=true] { background: Highlight; box-shadow: none; color: HighlightText; outline-color: CanvasText; }
  button:is(:disabled, [aria-disabled=true]) { color: GrayText; opacity: 1; }
}
