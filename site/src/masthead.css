.masthead { display: flex; flex-wrap: wrap; align-items: center; gap: .3rem .4rem; padding: .3rem var(--margin); background: var(--dark-wood) }
h1 { margin-right: auto; color: var(--gold); font-size: 1.45rem; letter-spacing: 0 }

.stack { --gap: .6rem }
.year { display: grid; grid-template-columns: 1fr auto; gap: .1rem .6rem; width: 100%; padding: .55rem .8rem; border: 2px solid var(--rule); border-radius: 6px; text-align: left; white-space: normal }
.year:hover { background: var(--old-paper) }
.year[aria-current="true"] { border-color: var(--red) }
.year span { grid-column: 1 / -1 }
.grade { color: var(--faded-ink); font-size: .88rem }
.cast { display: flex; flex-wrap: wrap; gap: 2px }

@media (max-width: 560px) {
  h1 { width: 100% }
}
