.untimed { max-height: 21rem }
.untimed :global(:is(th, td)) { padding-inline: 0.5rem; white-space: nowrap }
.due { color: var(--estimate-text) }
.badge { font-size: 0.7rem }
