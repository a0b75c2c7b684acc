.plot { position: relative; height: clamp(15rem, 100vh - 39rem, 28rem); margin: 0.4rem 1.6rem 0 2.4rem; user-select: none }
svg { position: absolute; inset: 0; width: 100%; height: 100%; overflow: visible }
path { fill: none; stroke-linejoin: round }

.rules line { stroke: var(--grid) }
.rules rect { fill: var(--flag); opacity: 0.08 }
.tick, .limit { position: absolute; font-size: 0.72rem; color: var(--muted-foreground) }
.tick { right: calc(100% + 0.4rem); translate: 0 -50% }
.limit { top: 0.2rem; left: 0.4rem; color: var(--flag) }

.measured { stroke: var(--wave); stroke-opacity: var(--strength) }
path.estimated { stroke: var(--estimate); stroke-opacity: calc(var(--strength) + 0.35); stroke-dasharray: 4 3 }
.flagged path { stroke: var(--flag); stroke-opacity: 0.9 }

/* The whole field has a layer of its own, so it isn't painted again while a brush moves over it. */
.field { --strength: 0.17; will-change: transform }
.field.shaded { filter: grayscale(1); opacity: 0.16 }
.picked { --strength: 0.35 }
.picked.few { --strength: 0.7; stroke-width: 1.4 }

.mats { display: flex; justify-content: space-between; margin: 0.6rem 1.6rem 0 2.4rem }
.mats > span { display: flex; justify-content: center; width: 0 }
.mat {
  display: grid;
  flex: none;
  justify-items: center;
  gap: 0;
  width: auto;
  padding: 0.15rem 0.35rem;
  border-radius: 6px;
  font-size: 0.8rem;
  line-height: 1.25;
  white-space: nowrap;
  background: color-mix(in srgb, var(--estimate) 14%, transparent);
}
.mat small { font-size: 0.72rem; color: var(--estimate-text) }
.mat:hover { background: color-mix(in srgb, var(--estimate) 28%, transparent) }
.mat:disabled { opacity: 1; background: none }
.mat:disabled small { color: var(--muted-foreground) }
.mat[aria-pressed="true"] { color: var(--panel); background: var(--foreground) }
.mat[aria-pressed="true"] small { color: inherit }

@media (max-width: 760px) {
  .plot, .mats { margin-inline: 1.8rem 0.5rem }
  .mat { min-width: 1.7rem; padding-inline: 1px; font-size: 0.66rem }
}
