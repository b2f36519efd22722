.stamp-log { --row-background: var(--paper); margin: 1.2rem 0 0; padding: 0; background: none }
.stamp-log :global(:is(td, th)) { border-color: var(--rule); background: none; white-space: normal }
.given { display: flex; flex-wrap: wrap; gap: .2rem 1rem }
.entry { display: flex; align-items: center; gap: .3rem; color: var(--stamp); font-weight: bold }
button { white-space: normal }
