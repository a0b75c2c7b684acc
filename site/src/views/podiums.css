#awards { scroll-margin-top: 2.4rem }
.podiums { display: grid; grid-template-columns: repeat(auto-fill, minmax(max(15rem, 30%), 1fr)); gap: 0.6rem }
.podium { padding: 0.6rem 0.75rem; border: 1px solid var(--grid); border-radius: 10px }
h3 { display: flex; align-items: center; justify-content: space-between; margin: 0 0 0.35rem; font-size: 0.92rem }

.winner { display: flex; align-items: center; gap: 0.5rem; padding: 0.15rem 0 }
.winner .link { color: inherit }
.winner .link:not(:hover) { text-decoration: none }
.winner b { margin-left: auto; white-space: nowrap }

.medal { width: 1.3rem; border-radius: 50%; font-size: 0.75rem; font-weight: 700; line-height: 1.3rem; text-align: center; color: #221a05 }
.place-1 { background: #f3d35e }
.place-2 { background: #cfd6df }
.place-3 { background: #e0ad86 }

.waiting { display: flex; flex-wrap: wrap; align-items: baseline; gap: 0 0.6rem; margin: 0.35rem 0 0; font-size: 0.8rem }
.waiting .link { font-size: inherit }
