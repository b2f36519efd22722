.gate-bar {
  display: flex;
  flex-wrap: wrap;
  align-items: center;
  gap: .4rem .9rem;
  padding: .5rem var(--margin);
  border-block: 3px solid #20140f;
  outline: 0;
  background: var(--dark-wood);
}

h2 { font-size: 1.3rem }
.slots, .levers { display: flex; flex-wrap: wrap; align-items: center; gap: .4rem }
.levers { margin-left: auto }
.free-slot { width: 2.1rem; height: 2.1rem; border: 2px dashed #a98d6d; border-radius: 50% }
.crosser { --face: 1.8rem; display: flex; align-items: center; gap: .3rem; width: auto; padding: .15rem .45rem .15rem .15rem; border-radius: 2rem; background: var(--stamp); color: #fff }
.last-call { flex: 1 1 9rem; color: var(--gold); font-style: italic; line-height: 1.1 }
.gate-bar :global(.unsaved) { width: min-content; font-size: .85rem }

/* On a narrow screen the bar grows as it fills, so it's kept from pushing the stamps around. */
@media (max-width: 900px) {
  .gate-bar { position: fixed; inset: auto 0 0; z-index: 2; gap: .25rem .6rem; padding-block: .3rem }
  h2 { font-size: 1.1rem }
  .gate-bar :global(.unsaved) { order: -1; width: 100% }
}

@media (max-width: 560px) {
  .levers { flex-wrap: nowrap; width: 100% }
  .gate-bar .levers button { flex: auto; min-width: 0; padding-inline: .35rem; font-size: .9rem }
  .levers :global(svg) { display: none }
}
