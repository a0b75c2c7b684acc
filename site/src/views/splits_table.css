.splits :global(:is(th, td)) { height: auto; padding: 0.25rem 0.5rem; font-size: 0.85rem }
.splits :global(tr:has(.guessed)) { --row-background: color-mix(in srgb, var(--estimate) 14%, var(--panel)) }
.guessed { font-style: italic; color: var(--estimate-text) }
