.outages { display: grid; gap: 0.35rem }

.outage {
  display: grid;
  grid-template-columns: 9.5rem 1fr;
  gap: 0 0.5rem;
  width: 100%;
  padding: 0.2rem 0.55rem;
  border-radius: 8px;
  line-height: 1.25;
  text-align: start;
  white-space: normal;
  background: color-mix(in srgb, var(--estimate) 10%, transparent);
}
.outage:hover { background: color-mix(in srgb, var(--estimate) 20%, transparent) }
.outage[aria-pressed="true"] { box-shadow: inset 0 0 0 2px var(--foreground) }
.outage > small { font-size: 0.75rem }
.toll { color: var(--estimate-text) }

.close-up { position: relative; grid-area: 1 / 2 / 4; align-self: stretch; overflow: hidden }
