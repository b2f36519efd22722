.masthead { display: flex; flex-wrap: wrap; align-items: center; gap: .3rem .4rem; padding: .3rem var(--margin); background: var(--dark-wood) }
h1 { margin-right: auto; color: var(--gold); font-size: 1.45rem; letter-spacing: 0 }
.grade { padding-inline: .3rem; color: var(--gold); font-style: italic }

@media (max-width: 560px) {
  h1 { width: 100% }
  /* The gate's bar gains a line while play isn't saved, so the title gives up its own. */
  .giving-way { position: absolute; clip-path: inset(50%); width: 1px; height: 1px; overflow: hidden }
}
