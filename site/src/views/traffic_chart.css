.traffic { display: flex; flex-direction: column }
.lanes { position: relative; display: grid; flex: 1; grid-auto-rows: minmax(1.8rem, 1fr); margin: 0 3.4rem 1.3rem 3rem }
.lane { position: relative; border-bottom: 1px solid var(--grid) }
.lane > b { position: absolute; right: calc(100% + 0.5rem); bottom: 0; font-size: 0.8rem }

.hour { position: absolute; inset-block: 0; border-left: 1px solid var(--grid) }
.hour > span { position: absolute; top: calc(100% + 0.2rem); translate: -50%; font-size: 0.72rem; color: var(--muted-foreground) }

.band, .ring { position: absolute; min-width: 0; min-height: 0; padding: 0 }
/* Both can be just a few pixels wide, so they take clicks from a little way around. */
.band::before, .ring::before { content: ""; position: absolute; inset: -4px -8px }

.band {
  inset-block: 0;
  border-radius: 2px;
  background: color-mix(in srgb, var(--estimate) 20%, transparent);
  box-shadow: 0 0 0 1px var(--panel), 0 0 0 2.5px var(--estimate);
}
.band:hover, .band[aria-pressed="true"] { box-shadow: 0 0 0 1px var(--panel), 0 0 0 3px var(--foreground) }

.ring { z-index: 1; bottom: 0; width: 10px; height: 10px; translate: -50%; border: 2px solid var(--flag); border-radius: 50%; background: var(--panel) }
.ring::before { inset: -5px }
.ring:hover { background: var(--flag) }
.ring.faint { opacity: 0.3 }
