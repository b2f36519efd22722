.papers { grid-area: papers; min-width: 0 }

.papers :global([role="tablist"]) { display: grid; grid-template-columns: repeat(auto-fit, minmax(2.3rem, 1fr)); gap: 2px; margin: 0; padding: 0; border: 0; box-shadow: none; overflow: visible }
.papers :global([role="tabpanel"]) { margin: 0; padding: 0 }

.papers :global([role="tab"]) {
  height: auto;
  margin: 0;
  padding: 4px 0 2px;
  border: 0;
  border-radius: 8px 8px 0 0;
  background: #c9b48a;
  color: var(--ink);
}

.papers :global([role="tab"][aria-selected="true"]) { background: var(--paper); box-shadow: inset 0 3px var(--red) }

.index-tab { --face: 2.1rem; position: relative; display: grid; justify-items: center; width: 100% }
.index-tab small { color: inherit; font-size: .72rem; line-height: 1.3 }
.index-tab.gone :global(.face) { filter: grayscale(1); opacity: .45 }
.dot { position: absolute; top: -2px; right: 1px; width: .8rem; height: .8rem; border: 2px solid var(--paper); border-radius: 50%; background: var(--stamp) }

.passport {
  display: grid;
  grid-template-columns: 6.3rem 1fr;
  gap: .7rem 1.1rem;
  padding: .9rem 1rem;
  border-radius: 0 0 6px 6px;
  background: var(--paper);
  color: var(--ink);
  box-shadow: var(--lifted);
}

.portrait { position: relative; align-self: start; border: 4px solid #fff; background: var(--spring); box-shadow: 0 1px 4px #0005; rotate: -2deg }
.wintry .portrait { background: var(--winter) }
.portrait svg { display: block; width: 100% }

h2 { font-size: 1.7rem; line-height: 1.1 }
.particulars { margin: .15rem 0 .5rem; color: var(--faded-ink); font-size: .92rem }
.plea { margin: 0; padding: 0; border: 0; color: inherit; font-size: 1.15rem; font-style: italic; line-height: 1.3 }

.references { grid-column: 1 / -1; display: grid; grid-template-columns: 1fr 1fr; gap: .6rem; min-height: 4.3rem; margin: 0; padding: 0; list-style: none }
.references li { margin: 0; padding: .4rem .6rem; border: 1px dashed #b9a478; background: var(--old-paper); font-size: .88rem; line-height: 1.22 }
cite { display: block; color: var(--faded-ink); text-align: right }
cite::before { content: "— " }

.impression {
  position: absolute;
  bottom: .7rem;
  left: -.7rem;
  padding: 0 .4rem;
  border: 4px double;
  border-radius: 5px;
  background: #fbf3dfd9;
  color: var(--stamp);
  font: bold 1.05rem/1.4 "Courier New", monospace;
  letter-spacing: .08em;
  text-transform: uppercase;
  rotate: -12deg;
  animation: thump .16s ease-in;
}

@keyframes thump { from { scale: 2.4; opacity: 0 } }

.stamps { display: grid; grid-template-columns: repeat(3, 1fr) auto; align-items: start; gap: .7rem; margin-top: .6rem }
.next { align-self: center }
.stamp { display: grid; justify-items: center; gap: 0; padding: 0; background: none; color: var(--paper); transition: translate .1s }
.stamp svg { width: 5.6rem; height: auto }
.stamp b { width: 5.4rem; border: 2px solid var(--ink); border-radius: 3px; background: var(--stamp); color: #fff; letter-spacing: .08em; text-align: center; text-transform: uppercase }
.stamp small { margin-top: .2rem; color: inherit; font-size: .82rem; text-align: center }
.stamp:enabled:hover { translate: 0 -3px }
.stamp:enabled:active { translate: 0 3px }
.stamp:disabled { opacity: .75 }
.stamp:disabled :is(svg, b) { filter: grayscale(.9); opacity: .5 }

/* In a laptop's window, and on a phone, the papers close up so that the stamps' captions stay in view. */
@media (min-width: 901px) and (max-height: 820px), (max-width: 560px) {
  .passport { grid-template-columns: 5.5rem 1fr; row-gap: .5rem; padding-block: .55rem }
  h2 { font-size: 1.5rem }
  .particulars { margin-block: 0 .25rem }
  .plea { font-size: 1.08rem }
  .impression { font-size: .9rem }
  .stamps { margin-top: .35rem }
}

@media (max-width: 560px) {
  /* Ten tabs don't fit in a phone's row, so they share two. */
  .papers :global([role="tablist"]:has(> :nth-child(10))) { grid-template-columns: repeat(6, 1fr) }
  .index-tab { --face: 1.8rem }
  .plea { font-size: 1rem }
  .references { gap: .4rem }
  .references li { padding: .25rem .4rem }
  .stamps { grid-template-columns: repeat(3, 1fr) }
  .next { grid-column: 1 / -1 }
}
