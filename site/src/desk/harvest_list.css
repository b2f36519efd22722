.harvest-list { grid-area: harvests; --row-background: var(--paper); margin: 0; padding: 0; border: 0; border-radius: 6px; background: var(--paper); color: var(--ink); box-shadow: var(--lifted) }
.harvest-list :global(:is(td, th)) { height: auto; padding: .1rem .25rem; border-color: var(--rule); white-space: normal }
.harvest-list :global(th) { padding: .35rem .5rem; background: var(--old-paper); color: var(--ink); font-size: .95rem; font-weight: bold }

.entry { display: flex; align-items: center; gap: .35rem; padding: .15rem .2rem; border-radius: 5px; font-size: .86rem; line-height: 1.08 }
.entry :global(.emblem) { flex: none; width: 1.9rem }
.standing b { font-size: .95rem }
.faces { display: flex }
.faces :global(.face + .face) { margin-left: -.3rem }
.relevant { background: #f7dd92 }
small { display: block; color: var(--faded-ink); font-size: .8rem; font-style: italic }
.done small { color: var(--green); font-weight: bold }
.lost small { color: var(--red); font-weight: bold }
.need.done small::after { content: " ✓" }
.standing.lost b { text-decoration: line-through var(--red) }

@media (max-width: 560px) {
  .pair { flex-direction: column; align-items: start; gap: .1rem }
}
