.sky, .mountains, .far-hill, .ground, .road { transition: fill 1.2s }
.sky { fill: #c3ccd6 }
.sunny .sky { fill: #a9dcf0 }
.dusk .sky { fill: #474c86 }
.dusk.sunny .sky { fill: #c98ba2 }
.mountains { fill: #9fb6cc }
.dusk .mountains { fill: #7478a8 }
.far-hill { fill: #93ad80 }
.ground { fill: #b8bb8a }
.sunny .ground { fill: #aed183 }
.road { fill: #dcc79c }
.village.snowy .far-hill { fill: #c5d0e6 }
.village.snowy .ground { fill: #f1f4fa }
.village.snowy .road { fill: #dbe0ec }

.sign { fill: var(--ink); stroke: none; font-size: 15px; font-weight: bold; letter-spacing: 1px; text-anchor: middle }
.door { transition: scale .35s }
.door.open { scale: .15 1 }

.flake { animation: fall 7s linear infinite }
.drop { animation: fall 1.1s linear infinite }
.gust { animation: blow 2.6s linear infinite }
.bee { animation: hover 1.7s ease-in-out infinite alternate }
.flake, .drop, .gust, .bee { animation-delay: inherit }

@keyframes fall { to { transform: translate(-16px, 220px) } }
@keyframes blow { to { transform: translateX(300px); opacity: 0 } }
@keyframes hover { to { transform: translate(18px, 14px) } }
