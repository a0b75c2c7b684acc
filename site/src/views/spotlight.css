.spotlight, svg { position: absolute; inset: 0; width: 100%; height: 100%; overflow: visible; pointer-events: none }

path, line { fill: none; stroke: var(--foreground); stroke-width: 2; stroke-linejoin: round }
path.halo { stroke: var(--panel); stroke-width: 6 }
svg .estimated { stroke-dasharray: 5 4 }

.pace, .stop { position: absolute; translate: -50% -50%; color: var(--panel); background: var(--foreground) }
.pace { padding: 0 0.35em; border-radius: 4px; font-size: clamp(0.55rem, 1.5vw, 0.75rem); font-weight: 600; white-space: nowrap }
.stop { width: 9px; height: 9px; border: 1.5px solid var(--panel); border-radius: 50% }
.pace.estimated, .stop.estimated { color: #241500; background: #ffbf4d }
.stop.estimated { width: 10px; height: 10px; rotate: 45deg; border-color: var(--foreground); border-radius: 0 }

.name { position: absolute; bottom: 0.3rem; left: 0.5rem; padding: 0 0.3rem; background: var(--panel) }
