form { display: grid; grid-template-columns: minmax(0, 1fr) auto auto; gap: 0.2rem 0.4rem }
button { align-self: end }
input { width: 100% }
small { grid-column: 1 / -1; line-height: 1.3 }
