.plot { position: relative; height: clamp(15rem, 33vh, 28rem); margin: 0.4rem 1.1rem 0 2.4rem }
svg { position: absolute; inset: 0; width: 100%; height: 100%; overflow: visible }
path { fill: none; stroke-linejoin: round }

.rules line { stroke: var(--grid) }
.rules rect { fill: var(--flag); opacity: 0.08 }
.tick, .limit { position: absolute; font-size: 0.72rem; color: var(--muted-foreground) }
.tick { right: calc(100% + 0.4rem); translate: 0 -50% }
.limit { top: 0.2rem; left: 0.4rem; color: var(--flag) }

/* With a layer of their own, the lines aren't painted again when something moves over them. */
.lines { will-change: transform }
.lines .measured { stroke: var(--wave); stroke-opacity: 0.2 }
.lines .estimated { stroke: var(--estimate); stroke-opacity: 0.6; stroke-dasharray: 4 3 }
.lines .flagged path { stroke: var(--flag); stroke-opacity: 0.85 }

.mats { display: flex; justify-content: space-between; margin: 0.4rem 1.1rem 0 2.4rem }
.mats > span { display: flex; justify-content: center; width: 0 }
