@import "stet/look";

@palette { color: #e9b44c }

:root {
  --font-heading: Rockwell, "Roboto Slab", Georgia, serif;
  --radius: 10px;
  --cream: #f6ead2;
  --dim: #c3b2c4;
  --brass: #e9b44c;
  --mint: #78ebbe;
  --alarm: #ff8a7d;
  --ink: #1b1024;
  --edge: rgb(246 234 210 / 0.16);
}

/* The look's surfaces are tinted to match the night sky. */
.game {
  --background: #1c1229;
  --card: #1c1229;
  --popover: #1c1229;
  --muted: #281b39;
  --secondary: #33244a;
  --accent: #3d2c57;
  --border: #3a2d4a;
}

.game h2 { font-family: var(--font-heading) }

body { background: #0a0a22 }

.game { position: fixed; inset: 0; overflow: hidden; color: var(--cream) }
.game > canvas { position: absolute; inset: 0; width: 100%; height: 100% }

.panel { background: rgb(20 12 32 / 0.84); border: 1px solid var(--edge); border-radius: 14px }

/* The cockpit is everything that lies over the canvas during a trip. This places its panels, most
   of which have their own styles beside their views in src/. */
.cockpit {
  position: absolute;
  inset: 0;
  display: grid;
  grid-template:
    "heading route  tools" auto
    "gauges  gauges ." 1fr
    "coach   coach  coach" auto
    "steer   rig    lift" auto
    / 1fr minmax(0, 30rem) 1fr;
  gap: 0.6rem 1rem;
  padding: 1rem 1.25rem;
  user-select: none;
  -webkit-user-select: none;
}

.heading { grid-area: heading; text-shadow: 0 1px 6px #000 }
.heading h1 { margin: 0; font-size: 1.6rem; line-height: 1.15; color: var(--brass) }
.heading p { margin: 0; font-size: 0.9rem; color: var(--cream) }

@media (max-width: 700px) {
  .cockpit {
    grid-template:
      "heading tools" auto
      "gauges  gauges" auto
      "route   route" auto
      "coach   coach" 1fr
      "rig     rig" auto
      "steer   lift" auto
      / 1fr auto;
    gap: 0.4rem;
    padding: 0.6rem;
  }
  .heading h1 { font-size: 1.15rem }
  .heading p { font-size: 0.75rem }
}

kbd:not(.shortcut) {
  display: inline-block;
  min-width: 1.3rem;
  padding: 0 0.3rem;
  border: 1px solid #8c86a0;
  border-radius: 5px;
  background: #2c2040;
  color: var(--cream);
  font: 600 0.75rem / 1.2rem var(--font-sans);
  text-align: center;
}

dialog { border: 1px solid var(--edge); background: #1c1229; color: var(--cream) }
dialog::backdrop { background: rgb(10 6 20 / 0.55); backdrop-filter: none }

/* On a small upright phone, the panels give up what they can to the picture. */
@media (max-width: 700px) and (min-height: 521px) and (max-height: 700px) {
  .cockpit { gap: 0.2rem; padding: 0.3rem 0.5rem }
}

@media (pointer: coarse) { .for-keys { display: none } }

.tools { grid-area: tools; display: flex; justify-content: end; align-items: start; gap: 0.4rem }
.tools button { width: 2.6rem; height: 2.6rem; color: var(--cream) }

/* A phone on its side has no height to spare, so the advice goes at the top. */
@media (max-height: 520px) and (orientation: landscape) {
  .cockpit {
    grid-template:
      "heading route tools" auto
      "gauges  coach ." 1fr
      "steer   rig   lift" auto
      / 1fr minmax(0, 23rem) 1fr;
    gap: 0.3rem 0.6rem;
    padding: 0.4rem 0.7rem;
  }
  .heading h1 { font-size: 1.05rem }
  .heading p { font-size: 0.72rem }
}
