.masthead { display: flex; flex-wrap: wrap; align-items: center; gap: .3rem .4rem; padding: .3rem var(--margin); background: var(--dark-wood) }
h1 { margin-right: auto; color: var(--gold); font-size: 1.45rem; letter-spacing: 0 }
.grade { padding-inline: .3rem; color: var(--gold); font-style: italic }

@media (max-width: 560px) {
  h1 { width: 100% }
}
