@import "stet/look";

@palette { color: #b23a2a; gray: warm }

:root {
  --font-sans: "Iowan Old Style", "Palatino Linotype", Palatino, Georgia, "Liberation Serif", serif;
  --font-heading: var(--font-sans);
  --font-size: 16px;
  --radius: 5px;
  --ink: #2e2433;
  --faded-ink: #675a58;
  --paper: #fbf3df;
  --old-paper: #efe1c0;
  --rule: #d6c39b;
  --wood: #553a2e;
  --dark-wood: #35231d;
  --red: #b23a2a;
  --green: #356f38;
  --blue: #36599a;
  --amber: #8f5e08;
  --gold: #f2c55c;
  --winter: #cfe0f0;
  --spring: #e2edc2;
  --margin: 1.1rem;
  --lifted: 0 3px 10px #0006;
}

.inked {
  stroke: var(--ink);
  stroke-width: 1.8;
  stroke-linecap: round;
  stroke-linejoin: round;
}

.face {
  flex: none;
  width: var(--face, 1.6rem);
  height: var(--face, 1.6rem);
  border-radius: 50%;
  background: var(--spring);
}

.face.wintry { background: var(--winter) }

.admit { --stamp: var(--green) }
.expel { --stamp: var(--red) }
.delay { --stamp: var(--blue) }

html { background: var(--wood) }
body { background: repeating-linear-gradient(#0000 0 118px, #0002 118px 120px), var(--wood) }
h1, h2, h3, h4, p { margin: 0 }
.customs { max-width: 1600px; margin-inline: auto; background: none; color: var(--paper) }

dialog { background: var(--paper); color: var(--ink) }
:is(dialog, .almanac) button:not([class]) { border: 1px solid var(--rule); background: var(--old-paper) }
.toast { border: 2px solid var(--red); background: var(--gold); color: var(--ink); box-shadow: var(--lifted) }
.toast > span { max-height: 30vh; overflow-y: auto }

/* These are the buttons that sit straight on the wood. */
:is(.masthead, .levers, .stamps) > button:not(.plain, .brass) { border: 1px solid #8a6f55; background: none; box-shadow: none; color: var(--paper) }
:is(.masthead, .levers, .stamps) > button:not(.plain, .brass):enabled:hover { background: #fff2 }

button.brass { min-width: 9.5rem; border: 1px solid #8a6414; background: var(--gold); color: var(--ink); font-weight: bold }
button.brass:hover { background: #ffdb82 }

.desk { display: grid; grid-template-columns: minmax(0, 31fr) minmax(0, 29fr) minmax(0, 16fr); grid-template-areas: "papers harvests post" "register register post"; grid-template-rows: auto 1fr; align-items: start; gap: 1.1rem; padding: .8rem var(--margin) 2rem }

@media (min-width: 901px) and (max-height: 820px), (max-width: 560px) {
  .desk { padding-top: .4rem }
}

@media (max-width: 1180px) {
  .desk { grid-template-columns: repeat(2, minmax(0, 1fr)); grid-template-areas: "papers harvests" "post harvests" "register register" }
}

@media (max-width: 900px) {
  :root { --margin: .6rem; scroll-padding-bottom: 10rem }
  /* The gate's bar is at the bottom here, and a notice mustn't cover it. */
  .toasts { --toasts-inset: 4.6rem 1rem auto auto }
  .desk { grid-template-columns: minmax(0, 1fr); grid-template-areas: "papers" "post" "harvests" "register"; grid-template-rows: none; padding-bottom: 10rem }
}

@media (prefers-reduced-motion: reduce) {
  * { animation: none !important; transition: none !important }
}
