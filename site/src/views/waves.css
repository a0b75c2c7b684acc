.wave {
  --recorded: var(--wave);
  display: grid;
  grid-template-columns: 1.3rem 1fr 2.2rem;
  align-items: end;
  gap: 0;
  width: 100%;
  padding: 0 0.4rem 3px;
  border-radius: 6px;
  text-align: start;
}
.wave:hover { background: color-mix(in srgb, var(--wave) 12%, transparent) }
.wave[aria-pressed="true"] { box-shadow: inset 0 0 0 2px var(--foreground) }

.strip { position: relative; height: 1.3rem; border-bottom: 1px solid var(--grid) }
.count { text-align: end; color: var(--muted-foreground) }
.early { position: absolute; bottom: 1px; width: 7px; height: 7px; translate: -50%; border-radius: 50%; background: var(--flag) }

.guns { position: relative; height: 1rem; margin: 0 2.6rem 0 1.7rem }
.guns span { position: absolute; translate: -50%; font-size: 0.72rem; color: var(--muted-foreground) }
