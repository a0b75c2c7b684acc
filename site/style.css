@import "stet/look";

@palette { color: #2563c9; gray: cool }

/* Waves are cool colors, so that amber can always mean "estimated", and red "flagged". */
:root {
  --font-size: 14px;
  --spacing: 3.5px;
  --radius: 8px;
  --desk: light-dark(#eef1f6, #0a0f1a);
  --panel: light-dark(#fff, #121a29);
  --background: var(--panel);
  --popover: var(--panel);
  --grid: light-dark(#e3e8f0, #243049);
  --faded: light-dark(#d3d9e4, #2e3a52);
  --recorded: light-dark(#4479c4, #5b96e8);
  --estimate: light-dark(#e08a00, #ffb63d);
  --estimate-text: light-dark(#935700, #ffc45f);
  --flag: light-dark(#cf1f45, #ff6482);
}

.wave-a { --wave: light-dark(#0d9e83, #2fd6b3) }
.wave-b { --wave: light-dark(#0d8fd0, #3cbcf7) }
.wave-c { --wave: light-dark(#4560e0, #7d92ff) }
.wave-d { --wave: light-dark(#8d4fd6, #bc8cff) }

body { background: var(--desk); font-variant-numeric: tabular-nums }

/* Charts stretch to fit their panels, and their strokes mustn't. */
svg[preserveAspectRatio="none"] * { vector-effect: non-scaling-stroke }

.panel {
  min-width: 0;
  padding: 0.6rem 0.9rem;
  border: 1px solid var(--grid);
  border-radius: 12px;
  background: var(--panel);
}
.panel > header { display: flex; flex-wrap: wrap; align-items: center; gap: 0.1rem 0.7rem; margin-bottom: 0.35rem }
.panel h2 { font-size: 1rem; margin: 0 }
.panel > header p { margin: 0; font-size: 0.8rem; color: var(--muted-foreground) }

.legend { display: flex; flex-wrap: wrap; gap: 0 0.8rem; margin: 0 0 0 auto; padding: 0; list-style: none }
.legend li { display: flex; align-items: center; gap: 0.3rem; margin: 0; font-size: 0.75rem; color: var(--muted-foreground) }
.key-line { width: 1.1rem; border-top: 2px solid var(--recorded) }
.key-line.estimated { border-top: 2px dashed var(--estimate) }
.key-line.flagged { border-color: var(--flag) }
.key-bar { width: 0.65rem; height: 0.65rem; border-radius: 2px; background: var(--recorded) }
.key-bar.estimated { background: var(--estimate) }
.key-ring { width: 10px; height: 10px; border: 2px solid var(--flag); border-radius: 50% }

/* A race bib, with a stripe in its wave's color. */
.bib {
  display: inline-block;
  padding: 0.05em 0.35em;
  border: 1px solid var(--faded);
  border-top: 0.3em solid var(--wave);
  border-radius: 0.25em;
  font-size: 0.82rem;
  font-weight: 700;
  line-height: 1.35;
  background: var(--panel);
}
