#runner { display: grid; grid-auto-rows: max-content; gap: 0.7rem; outline: none }
p { margin: 0 }

.stepper { display: flex; align-items: center; gap: 0.35rem }
.stepper > :first-child { margin-inline: -0.5rem auto }

.who { display: grid; grid-template-columns: auto 1fr; align-items: center; gap: 0 0.7rem }
.who .bib { grid-row: 1 / 3; font-size: 1.3rem }
.who h2 { font-size: 1.25rem }

.time { display: grid; line-height: 1.25 }
.time > div { display: flex; flex-wrap: wrap; align-items: center; justify-content: space-between }
.time strong { font-size: 1.8rem; letter-spacing: -0.02em }
.projection { color: var(--estimate-text) }
.wait { font-size: 0.88rem; font-weight: 600; line-height: 1.35; color: var(--flag) }

.concern { --tone: var(--flag) }
.excuse, .doubt { --tone: var(--estimate-text) }
.concern, .excuse, .doubt {
  padding: 0.45rem 0.65rem;
  border-radius: 8px;
  font-size: 0.88rem;
  line-height: 1.35;
  background: color-mix(in srgb, var(--tone) 9%, transparent);
}
p > b { display: block; color: var(--tone) }
