svg { position: absolute; inset: 0; width: 100%; height: 100%; cursor: crosshair; touch-action: none }
.brush { fill: var(--foreground); fill-opacity: 0.12; stroke: var(--foreground); stroke-width: 1.5; cursor: grab }
