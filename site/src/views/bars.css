svg { position: absolute; inset: 3px 0 0; width: 100%; height: calc(100% - 3px) }
.rest { fill: var(--faded) }
.rest-estimated { fill: var(--estimate); opacity: 0.22 }
.recorded { fill: var(--recorded) }
.estimated { fill: var(--estimate) }
.scale { position: absolute; bottom: 0; left: calc(100% + 0.3rem); font-size: 0.68rem; white-space: nowrap; color: var(--muted-foreground) }
