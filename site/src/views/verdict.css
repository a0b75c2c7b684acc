.verdicts { display: grid; grid-template-columns: 1fr 1fr auto; gap: 0.4rem }
.choice { white-space: nowrap }
.choice[aria-pressed="true"] { color: var(--panel); background: var(--foreground) }
