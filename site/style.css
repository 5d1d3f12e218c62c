@import "stet/look";
@palette { color: #e0b15c; gray: cool }

:root {
  color-scheme: dark;
  --font-heading: "Iowan Old Style", "Palatino Linotype", Palatino, Georgia, "DejaVu Serif", serif;
  --font-size: 14px;
  --spacing: 3.5px;
  --radius: 5px;
  --ink: #090e1c;
  --cream: #f2e6c9;
  --brass: #e0b15c;
  --halo: 0 0 3px #050812, 0 0 6px #050812, 0 1px 2px #050812;
}

html, body { margin: 0; height: 100%; overflow: hidden; background: var(--ink); }
main { position: fixed; inset: 0; display: grid; color: var(--cream); background: var(--ink); }
canvas { position: absolute; inset: 0; width: 100%; height: 100%; touch-action: none; }

/* The map */

.atlas { position: relative; overflow: hidden; user-select: none; }
.city {
  position: absolute;
  translate: -50% -27px;
  font: 600 13px/1 var(--font-heading);
  letter-spacing: 0.04em;
  white-space: nowrap;
  text-shadow: var(--halo);
  pointer-events: none;
}
.masthead { position: absolute; top: 14px; left: 18px; text-shadow: var(--halo); pointer-events: none; }
.masthead h1 { margin: 0; font: italic 500 19px/1.2 var(--font-heading); color: var(--brass); }
.clock { margin: 0; font: 500 34px/1.1 var(--font-heading); font-variant-numeric: tabular-nums lining-nums; }
.no-gpu { position: absolute; top: 50%; left: 50%; translate: -50% -50%; }
