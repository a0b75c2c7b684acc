.desk { max-width: 120rem; min-height: 100dvh; margin: 0 auto; padding: 0 1rem 2rem }

main { display: grid; grid-template-columns: minmax(0, 1fr) clamp(22rem, 26vw, 25rem); align-items: start; gap: 0.7rem }
aside {
  position: sticky;
  top: 2.4rem;
  grid-area: 1 / 2 / 5;
  max-height: calc(100dvh - 7rem);
}
aside > :global(.panel) { max-height: inherit; overflow-y: auto; scrollbar-width: thin }

.charts { display: grid; grid-template-columns: minmax(0, 1fr) 19.5rem; gap: 0.7rem }
.full { grid-column: 1 / -1; min-width: 0 }
.beside { display: grid; gap: 0.7rem; grid-template-rows: auto 1fr }

@media (min-width: 1181px) {
  .has-runner > :global(#queue) { display: none }
}

/* With no room beside the charts, a runner's card rises over the bottom of the window. */
@media (max-width: 1180px) {
  main { grid-template-columns: minmax(0, 1fr) }
  main:has(.has-runner) { padding-bottom: 55dvh }
  aside { position: static; grid-area: auto; max-height: none }
  aside > :global(#runner) {
    position: fixed;
    inset: auto 0 0 auto;
    z-index: 10;
    width: min(100%, 30rem);
    max-height: 55dvh;
    box-shadow: 0 -6px 30px rgb(0 0 0 / 0.35);
  }
}

@media (max-width: 760px) {
  .desk { padding-inline: 0.5rem }
  .charts { grid-template-columns: minmax(0, 1fr) }
}
