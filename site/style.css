@import "stet/look";
@palette { color: #d9b26a; gray: cool }

:root { --font-heading: "Iowan Old Style", Palatino, Georgia, serif; --linen: #f6efdd; }

html, body { margin: 0; height: 100%; overflow: hidden; background: #0b1530; }
main { position: fixed; inset: 0; color: var(--linen); }
canvas { position: absolute; inset: 0; width: 100%; height: 100%; touch-action: none; cursor: crosshair; outline-offset: -2px; }
.aim { display: none; position: absolute; inset: 0; margin: auto; width: 0.75rem; height: 0.75rem; border-radius: 50%; box-shadow: 0 0 0 2px #f5b84d, 0 0 0 4px #091128; pointer-events: none; }
canvas:focus-visible + .aim { display: block; }

.plate { padding: 0.4rem; border: 1px solid #d9b26a55; border-radius: 0.8rem; background: #091128f0; box-shadow: 0 0.3rem 1.4rem #0009; }
.no-gpu { position: absolute; inset: 45% 0 auto; text-align: center; }

.toolbar { position: absolute; inset: auto 0 0.6rem; display: grid; justify-items: center; gap: 0.4rem; pointer-events: none; }
.toolbar .plate { --gap: 0.4rem; justify-content: center; pointer-events: auto; }
.toolbar > button { pointer-events: auto; }
.toolbar .segmented { background: none; }
.toolbar [aria-pressed=true] { background: #d9b26a2e; box-shadow: inset 0 0 0 1px #d9b26a99; color: var(--linen); }
.hint { margin: 0 0.5rem; padding: 0.1rem 0.8rem; border-radius: 1rem; background: #091128c0; font: italic 1rem/1.4 var(--font-heading); text-align: center; }
.framing { flex-wrap: nowrap; padding-left: 0.8rem; }
.framing p { display: grid; min-width: 7.6rem; margin: 0; line-height: 1.15; white-space: nowrap; font-variant-numeric: tabular-nums; }
.framing small { font-size: 0.75rem; color: #d9c9a6; }
.toolbar .to-album { position: fixed; bottom: 0.5rem; left: 0.5rem; }
.toolbar > button:not(.primary) { border-color: #d9b26a55; background: #091128f0; }

/* It comes and goes by itself, so it mustn't move the other controls. */
.toolbar .undo { position: absolute; inset: auto 0 calc(100% + 0.4rem); width: fit-content; margin-inline: auto; background: #091128f0; box-shadow: inset 0 0 0 1px #d9b26a; }

.swatch { width: 0.95rem; height: 0.95rem; border-radius: 50%; box-shadow: 0 0 0 1px #f5b84d99; }
.swatch.dense { background: #cc9e5c; }
.swatch.veil { background: #804d6b; }
.swatch.open { background: #05404d; }
.swatch.linen { background: var(--linen); }
.swatch.madder { background: #fa404d; }
.swatch.saffron { background: #ffb324; }
.swatch.woad { background: #40a8ff; }
.swatch.fern { background: #4dd980; }

.heading { position: absolute; top: 0.6rem; left: 0.6rem; width: 19.5rem; padding: 0.6rem 0.9rem; }
.heading h1 { margin: 0; font: italic 1.45rem/1.2 var(--font-heading); letter-spacing: 0.01em; }
.tally { display: flex; justify-content: space-between; margin: 0; padding: 0; list-style: none; font-size: 0.78rem; font-variant-numeric: tabular-nums; color: #d9c9a6; }
.tally li { margin: 0; }
.heading p { margin: 0.35rem 0 0; padding-top: 0.35rem; border-top: 1px solid #d9b26a33; font: italic 0.92rem/1.3 var(--font-heading); }

.thread { position: absolute; top: 0.6rem; right: 0.6rem; width: 19.5rem; padding: 0.6rem 0.9rem; }
.thread h2 { display: flex; align-items: center; gap: 0.5rem; margin: 0; font: italic 1.15rem/1.4 var(--font-heading); }
.thread dl { display: grid; grid-template-columns: 1.5fr 1fr 1fr 0.9fr; gap: 0; margin: 0.3rem 0 0.6rem; text-align: center; }
.thread dl > div { display: block; position: relative; }
.thread dl > div + div::before { content: "+"; position: absolute; left: -0.3em; bottom: 0; color: #d9b26a; }
.thread dl > div:nth-child(2)::before { content: "="; }
.thread dt { font-size: 0.75rem; color: #d9c9a6; }
.thread dd { margin: 0; font-variant-numeric: tabular-nums; }
.thread p { margin: 0 0 0.6rem; font: italic 0.92rem/1.3 var(--font-heading); }

dialog { border: 1px solid #d9b26a55; background: #091128; color: var(--linen); }
.toasts { --toasts-inset: 0.6rem 0.6rem auto auto; }

.album > header { position: sticky; top: 0; z-index: 1; margin: 0; padding-block: 0.9rem; background: inherit; }
.album { padding-top: 0; width: 62rem; max-width: calc(100vw - 1.2rem); }
.album h2 { margin: 0; font: italic 1.45rem/1.2 var(--font-heading); }
.album ul { display: grid; grid-template-columns: repeat(auto-fill, minmax(min(16rem, 100%), 1fr)); gap: 1.4rem 1rem; margin: 0; padding: 0; list-style: none; outline: none; }
.album li { display: grid; align-content: start; gap: 0.5rem; margin: 0; }
.album p { margin: 0; }
.album .unreadable { display: grid; place-content: center; font: italic 1rem var(--font-heading); }
.album img, .album .unreadable { width: 100%; aspect-ratio: 3 / 2; border-radius: 0.5rem; background: #0b1734; object-fit: contain; }
.album .opener { position: relative; display: grid; grid-template-columns: 100%; padding: 0; }
.album .opener span { position: absolute; right: 0.4rem; bottom: 0.4rem; padding: 0.2rem 0.7rem; border: 1px solid #d9b26a99; border-radius: 1rem; background: #091128f0; font-size: 0.85rem; }
.piece-label h3 { margin: 0; font: italic 1.15rem/1.3 var(--font-heading); }
.piece-label small { display: inline; margin-left: 0.3rem; font: 0.78rem var(--font-sans); color: #d9c9a6; }
.piece-label p { margin: 0; font-size: 0.78rem; color: #d9c9a6; }

.viewer { display: flex; flex-direction: column; gap: 0; width: 100vw; max-width: none; height: 100dvh; max-height: none; margin: 0; padding: 0; border: 0; border-radius: 0; }
.viewer > header { margin: 0; padding: 0.5rem 0.9rem; border-bottom: 1px solid #d9b26a55; }
.viewer .velvet { position: relative; flex: 1; min-height: 0; margin: 0; }
.viewer canvas { cursor: grab; }
.thread.in-piece dl { grid-template-columns: 1.6fr 1fr 1fr 1.4fr 1fr; }

@media (max-width: 64rem) {
  .toolbar { bottom: 3.1rem; margin-inline: 0.4rem; }
  .toolbar .undo { position: fixed; inset: auto 2rem 0.35rem 0; }
}

/* In a short window that's a little wider, the full toolbar would cover the card. */
@media (max-width: 42rem), (max-width: 52rem) and (height < 26.25rem) {
  .heading, .thread { right: 0.6rem; left: 0.6rem; width: auto; }
  main:has(.thread) .heading { display: none; }
  .toolbar { gap: 0.2rem; }
  .toolbar .plate { --gap: 0.2rem; padding-block: 0.125rem; }
  .toolbar .tools { padding-inline: 0.15rem; }
  .toolbar .segmented { padding: 0; }
  .toolbar button { flex: none; min-width: 2.1rem; height: 2.375rem; gap: 0.25rem; padding-inline: 0.4rem; font-size: 0.875rem; }
  .hint { font-size: 0.95rem; }

  /* There's no room for a fourth row, so this goes beside the zoom buttons. */
  .toolbar:has(.framing) .back { position: fixed; bottom: 0.35rem; left: 5.9rem; }
  .toolbar:has(.framing):has(.back) .undo { position: static; min-height: 0; margin: 0; }
  .toolbar .to-album { bottom: 0.35rem; }
}

/* On a phone on its side, the card takes the heading's place, and half of the lace stays clear. */
@media (40rem <= width <= 56.25rem) and (height < 26.25rem) {
  .heading, .thread { right: auto; left: 0.6rem; width: min(19.5rem, 50% - 0.7rem); }
  .thread.in-piece { right: 0.6rem; left: auto; padding-inline: 0.5rem; }
  main:has(.thread) .heading { display: none; }
}

@media (max-width: 22rem) {
  .toolbar button { gap: 0.15rem; padding-inline: 0.2rem; }
  .framing p { min-width: 0; }
  .toolbar:has(.framing) .back { left: 4.7rem; }
}

/* With large text, a phone is this narrow. The toolbar grows upward, and wraps if it has to. */
@media (width < 20rem) {
  .heading, .thread { inset: 0.3rem 0.3rem auto; padding: 0.4rem 0.5rem; }
  .thread button { padding-inline: 0.4rem; }
  .thread.in-piece dl { grid-template-columns: 1.2fr 1.1fr 0.9fr; }
  .thread.in-piece dl > :first-child { grid-row: span 2; }
  .toolbar { bottom: 2.5rem; margin-inline: 0.2rem; }
  .toolbar button { min-width: max(1.5rem, 32px); height: auto; min-height: 2rem; }
  .toolbar .segmented { flex: initial; flex-wrap: wrap; justify-content: center; }
  .toolbar [aria-label=Tool] { flex: 1 1 100%; }
  .toolbar [aria-label=Tool] button { flex: 1; flex-direction: column; gap: 0; min-width: fit-content; padding-top: 0.25rem; }
  .hint { margin: 0; padding-inline: 0.4rem; line-height: 1.2; }
  .framing { flex-wrap: wrap; padding-inline: 0.4rem; }
  .framing p { flex: 1 1 100%; text-align: center; }
  .toolbar:has(.framing) .back { position: static; }

  /* The bottom row has room for the words, but not for their icons too. */
  .toolbar .to-album { left: 0.2rem; }
  .toolbar .undo, .toolbar:has(.framing):has(.back) .undo { position: fixed; min-height: 2rem; margin-inline: auto; }
  :is(.to-album, .undo) .glyph { display: none; }
  .zoomable-buttons { right: 0.2rem; }
  .zoomable-buttons > button { width: max(1.5rem, 32px); }
}

/* The browser's colors replace the page's, and shadows aren't drawn. */
@media (forced-colors: active) {
  .swatch, .aim { forced-color-adjust: none; }
  .swatch { box-shadow: 0 0 0 1px Canvas, 0 0 0 2px CanvasText; }
  .hint { background: Canvas; }
  .toolbar [aria-pressed=true] { background: Highlight; box-shadow: none; color: HighlightText; outline-color: CanvasText; }
  button:is(:disabled, [aria-disabled=true]) { color: GrayText; opacity: 1; }
}
