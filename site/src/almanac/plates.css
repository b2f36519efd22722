.plate { display: block; width: 100%; border: 2px solid var(--ink); border-radius: 4px }
.spring { --sky: #c6e6f0; --hills: #9dc4a0; --meadow: #c5df96 }
.summer { --sky: #8fd0ec; --hills: #72a878; --meadow: #a2c965 }
.autumn { --sky: #f7d9a8; --hills: #c99068; --meadow: #dcc274 }
.winter { --sky: #474c86; --hills: #a9b6d6; --meadow: #f1f4fa }
.sky { fill: var(--sky) }
.hills { fill: var(--hills) }
.meadow { fill: var(--meadow) }

.wheel { width: 100%; max-width: 26rem; margin-inline: auto }
.wheel text { fill: var(--paper); font-size: 15px; font-weight: bold; letter-spacing: 2px; text-anchor: middle; text-transform: uppercase }
.spoke { fill: #fff3cf }
.spoke.lost { fill: #c4bcb4 }
