.stack { --gap: .6rem }
.chooser { width: 58rem; max-width: calc(100% - 2rem) }
.shelves { display: grid; grid-template-columns: repeat(auto-fit, minmax(min(20rem, 100%), 1fr)); align-items: start; gap: 1.2rem }
.year { display: grid; grid-template-columns: 1fr auto; gap: .1rem .6rem; width: 100%; padding: .55rem .8rem; border: 2px solid var(--rule); border-radius: 6px; text-align: left; white-space: normal }
.year:hover { background: var(--old-paper) }
.year[aria-current="true"] { border-color: var(--red) }
.year span { grid-column: 1 / -1 }
.grade { color: var(--faded-ink); font-size: .88rem }
.cast { display: flex; flex-wrap: wrap; gap: 2px }

.lookup { display: flex; flex-direction: row; gap: .4rem }
.lookup input { flex: 1; min-width: 0 }
.refusal { color: var(--red) }
.draws { display: flex; flex-wrap: wrap; gap: .4rem }
.draws button { flex: 1 }
.begun { max-height: 21rem; overflow-y: auto }

/* In one column the old four fill the window, so the ways into the annals wait at its foot until
   they're scrolled to. The offset is the dialog's own padding. */
@media (max-width: 750px) and (min-height: 520px) {
  .chooser { --padding: 1.5rem; padding: var(--padding); scroll-padding-bottom: 12rem }
  .shelves { display: flex; flex-direction: column; align-items: stretch; gap: .6rem }
  .annals { display: contents }
  .finder { position: sticky; bottom: calc(-1 * var(--padding)); margin-inline: calc(-1 * var(--padding)); padding: .6rem var(--padding) .8rem; border-top: 2px solid var(--rule); background: var(--paper) }
  .draws button { padding-inline: .4rem }
}
