form { display: grid; gap: 0.4rem }
textarea { min-height: 7rem; max-height: 10rem }
.outcome { max-height: 8rem; overflow-y: auto; font-size: 0.85rem }
.outcome :is(p, ul, li) { margin: 0; padding: 0; list-style: none }
