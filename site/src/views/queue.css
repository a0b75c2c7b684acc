.queue { margin: 0 -0.4rem; padding: 0; list-style: none }
.queue li { margin: 0; border-top: 1px solid var(--grid) }

.case {
  display: grid;
  grid-template-columns: auto 1fr auto;
  align-items: center;
  gap: 0 0.6rem;
  width: 100%;
  padding: 0.23rem 0.4rem;
  line-height: 1.25;
  text-align: start;
}
.case:hover { background: var(--desk) }
.case .bib { grid-row: 1 / 3 }
.case b { font-size: 0.92rem }
.case small { grid-area: 2 / 2 / 3 / 4; font-size: 0.8rem; color: var(--flag) }
.case.decided small { color: var(--muted-foreground) }

section > p { margin: 0.6rem 0; text-align: center }
.all-clear { padding-top: 1.5rem; font-weight: 600 }
