.desk { max-width: 120rem; min-height: 100dvh; margin: 0 auto; padding: 0 1rem 2rem }

.charts { display: grid; grid-template-columns: minmax(0, 1fr) 19.5rem; gap: 0.7rem }
.full { grid-column: 1 / -1; min-width: 0 }
.beside { display: grid; gap: 0.7rem; grid-template-rows: auto 1fr }

@media (max-width: 760px) {
  .desk { padding-inline: 0.5rem }
  .charts { grid-template-columns: minmax(0, 1fr) }
}
