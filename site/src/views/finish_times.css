.untimed { max-height: 21rem }
.untimed :global(:is(th, td)) { height: auto; padding: 0.3rem 0.25rem; white-space: nowrap }
.due { color: var(--estimate-text) }

.sides { display: grid; grid-template-columns: minmax(0, 1fr) 19rem; align-items: start; gap: 0.7rem 1.2rem }

@media (max-width: 860px) {
  .sides { grid-template-columns: minmax(0, 1fr) }
}
