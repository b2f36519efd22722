.frame { overflow-x: auto; scrollbar-width: thin }
.lookout { display: block; width: 100%; user-select: none }
text { text-anchor: middle }
.caption { fill: var(--ink); stroke: var(--paper); stroke-width: 4; stroke-linejoin: round; paint-order: stroke; font-size: 15px; font-weight: bold }
.chant { font-style: italic }

.bystander { cursor: pointer; transition: transform 1.2s ease-in-out }
.shadow { fill: #0002 }
.bystander:hover .shadow { fill: #f2c55c99 }
.bystander.called .shadow { fill: var(--gold); stroke: var(--red); stroke-width: 2 }
.called .name { fill: var(--red) }

.tag { rotate: -4deg }
.tag rect { fill: var(--stamp, var(--faded-ink)); stroke: var(--paper) }
.tag text { fill: #fff; font-size: 13px; font-weight: bold }
