@import "stet/look";
@palette { color: #d9b26a; gray: cool }

html, body { margin: 0; height: 100%; overflow: hidden; background: #0b1530; }
canvas { position: fixed; inset: 0; width: 100%; height: 100%; touch-action: none; }
main { position: fixed; inset: 0; }
p { position: fixed; margin: 1rem; }
