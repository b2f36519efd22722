.post { grid-area: post; display: grid; align-content: start; gap: .55rem; max-height: 19rem; margin: -.3rem; padding: .3rem .3rem .7rem; overflow-y: auto; scrollbar-color: #a98d6d #0000; scrollbar-width: thin }

h2 { color: var(--gold); font-size: 1rem }
.no-post { font-style: italic }

.letter {
  padding: .5rem .65rem;
  border-top: 4px solid var(--tone, var(--blue));
  background: #fffaf0;
  box-shadow: var(--lifted);
  color: var(--ink);
  font-size: .92rem;
  line-height: 1.22;
  rotate: .6deg;
  animation: deliver .4s ease-out;
}

.letter:nth-of-type(even) { rotate: -.7deg }
.news-promised { --tone: var(--green) }
.news-warning { --tone: var(--amber) }
.news-missed, .news-spoiled { --tone: var(--red) }

h3 { color: var(--tone, var(--blue)); font-size: .95rem }
.letter p { margin: .15rem 0 .3rem }
.letter :global(.emblem) { float: right; width: 2.5rem; margin-left: .4rem; padding: 2px; border: 2px dotted #b9a478; background: var(--old-paper) }
cite { display: block; clear: right; text-align: right }
cite::before { content: "— " }
small { display: block; margin-top: .25rem; padding-top: .25rem; border-top: 1px solid var(--rule); color: var(--faded-ink); font-size: .8rem }

@keyframes deliver { from { translate: 0 -1rem; opacity: 0 } }

/* Beside the other papers, the pile is as tall as they are, however many letters it holds. */
@media (min-width: 1181px) {
  .post { align-self: stretch; max-height: none; contain: size }
}
