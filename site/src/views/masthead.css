.masthead {
  display: flex;
  flex-wrap: wrap;
  align-items: center;
  justify-content: space-between;
  gap: 0.5rem 1rem;
  padding: 0.55rem 1rem;
  border-radius: 0 0 14px 14px;
  color: #f2f6fd;
  background: linear-gradient(100deg, #0f1f3d, #1b2a57);
}

.title { display: grid; grid-template-columns: auto auto; align-items: center; gap: 0 0.7rem }
.title > :global(svg) { grid-row: 1 / 3; width: 2rem; height: 2rem; color: #2fd6b3 }
h1 { margin: 0; font-size: 1.25rem; line-height: 1.2 }
.race { display: flex; align-items: center; gap: 0.2rem; font-size: 0.8rem; color: #b4c1dc }
.race button { width: 24px; min-width: 0; height: 24px; min-height: 0 }

.figures { display: flex; gap: 0.5rem 1.4rem }
.figures p { margin: 0; padding-left: 0.8rem; border-left: 1px solid #ffffff2b; font-size: 0.78rem; line-height: 1.25; color: #b4c1dc }
.figures b { display: block; font-size: 1.3rem; color: #f2f6fd }
.figures .amber b { color: #ffc45f }
.figures .red b { color: #ff8da3 }
.figures .link { font-size: inherit; color: inherit }

@media (max-width: 1100px) {
  .figures { display: grid; grid-template-columns: repeat(auto-fit, minmax(9rem, 1fr)); order: 1; width: 100% }
}
