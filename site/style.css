@import "stet/look";

@palette { color: #b23a2a; gray: warm }

:root {
  --font-sans: "Iowan Old Style", "Palatino Linotype", Palatino, Georgia, "Liberation Serif", serif;
  --font-heading: var(--font-sans);
  --font-size: 16px;
  --radius: 5px;
  --ink: #2e2433;
  --faded-ink: #675a58;
  --paper: #fbf3df;
  --old-paper: #efe1c0;
  --rule: #d6c39b;
  --wood: #4a3028;
  --red: #b23a2a;
  --green: #356f38;
  --blue: #36599a;
  --amber: #8f5e08;
  --gold: #f2c55c;
  --winter: #cfe0f0;
  --spring: #e2edc2;
}

.inked {
  stroke: var(--ink);
  stroke-width: 1.8;
  stroke-linecap: round;
  stroke-linejoin: round;
}

.face {
  flex: none;
  width: var(--face, 1.6rem);
  height: var(--face, 1.6rem);
  border-radius: 50%;
  background: var(--spring);
}

.face.wintry { background: var(--winter) }
