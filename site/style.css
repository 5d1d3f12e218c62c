@import "stet/look";
@palette { color: #e0b15c; gray: cool }

:root {
  color-scheme: dark;
  --font-heading: "Iowan Old Style", "Palatino Linotype", Palatino, Georgia, "DejaVu Serif", serif;
  --font-size: 14px;
  --spacing: 3.5px;
  --radius: 5px;
  --ink: #090e1c;
  --cream: #f2e6c9;
  --brass: #e0b15c;
  --rule: #e0b15c38;
  --halo: 0 0 3px #050812, 0 0 6px #050812, 0 1px 2px #050812;
}

html, body { margin: 0; height: 100%; overflow: hidden; background: var(--ink); }
main {
  position: fixed;
  inset: 0;
  display: grid;
  grid-template: "atlas" minmax(0, 1fr) "controls" auto "station" clamp(150px, 29vh, 320px) / minmax(0, 1fr);
  color: var(--cream);
  background: var(--ink);
}
canvas { position: absolute; inset: 0; width: 100%; height: 100%; touch-action: none; }

/* The map */

.atlas { grid-area: atlas; position: relative; overflow: hidden; user-select: none; }
.city {
  position: absolute;
  translate: -50% -27px;
  font: 600 13px/1 var(--font-heading);
  letter-spacing: 0.04em;
  white-space: nowrap;
  text-shadow: var(--halo);
  pointer-events: none;
}
.masthead { position: absolute; top: 14px; left: 18px; text-shadow: var(--halo); pointer-events: none; }
.masthead h1 { margin: 0; font: italic 500 19px/1.2 var(--font-heading); color: var(--brass); }
.clock { margin: 0; font: 500 34px/1.1 var(--font-heading); font-variant-numeric: tabular-nums lining-nums; }
.no-gpu { position: absolute; top: 50%; left: 50%; translate: -50% -50%; }

/* The clock's controls. Each tick on the timeline is a move. */

.controls { grid-area: controls; display: flex; align-items: center; gap: 10px; padding: 2px 10px; border-block: 1px solid var(--rule); }
.timeline { position: relative; flex: 1; height: 26px; border-radius: 3px; }
.timeline::before {
  content: "";
  position: absolute;
  inset: 7px 0;
  border-radius: 3px;
  background: linear-gradient(90deg, #7a4560, #16224a 13%, #101a3a 72%, #85506a 87%, #d9b47a);
}
.timeline i { position: absolute; top: 9px; width: 1%; height: 8px; background: #ffcf7060; }
.timeline input { position: absolute; inset: 0; width: 100%; height: 100%; margin: 0; appearance: none; background: none; cursor: pointer; }
.timeline input::-webkit-slider-runnable-track { height: 26px; background: none; }
.timeline input::-webkit-slider-thumb { appearance: none; width: 5px; height: 22px; margin-top: 2px; border: 0; border-radius: 2px; background: var(--cream); }
.timeline input::-moz-range-thumb { width: 5px; height: 22px; border: 0; border-radius: 2px; background: var(--cream); }

/* The station */

.station { grid-area: station; position: relative; overflow: hidden; user-select: none; }
.station > header { position: absolute; top: 8px; left: 18px; max-width: max(42%, 220px); text-shadow: var(--halo); }
.station h2 { margin: 0; font: 500 21px/1.2 var(--font-heading); color: var(--brass); }
.work { margin: 0; font-size: 13px; line-height: 1.25; }
.board { position: absolute; left: 18px; margin: 0; translate: 0 -115%; font-size: 12px; line-height: 1.2; text-shadow: var(--halo); }
.tag {
  position: absolute;
  translate: -50% -60%;
  padding: 1px 2px 0;
  border-radius: 2px;
  font: 700 8px/1 var(--font-sans);
  letter-spacing: 0.04em;
  color: #161208;
  background: var(--cream);
  pointer-events: none;
}
.curtain { position: absolute; inset: 0; background: var(--ink); opacity: 0; pointer-events: none; animation: lift 0.45s; }
@keyframes lift { from { opacity: 0.9; } }
