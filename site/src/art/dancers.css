.dancer { animation: stomp 1.3s var(--lag, 0s) ease-in-out infinite }
.ox { --lag: -.65s }
.ram { --lag: -.1s }
.left-leg { animation: knee 1.3s var(--lag, 0s) infinite }
.right-leg { animation: knee 1.3s calc(var(--lag, 0s) - .65s) infinite }
.bell { transform-box: fill-box; transform-origin: top; animation: swing .65s ease-in-out infinite alternate }
.flame { animation: flicker .45s ease-in-out infinite alternate }

@keyframes stomp {
  25% { transform: translateY(-7px) rotate(7deg) }
  50% { transform: scale(1.04, .95) }
  75% { transform: translateY(-7px) rotate(-7deg) }
}

@keyframes knee {
  25% { transform: translateY(-9px) }
  50% { transform: none }
}

@keyframes swing { from { rotate: -16deg } to { rotate: 16deg } }
@keyframes flicker { to { transform: scale(.94, 1.1) skewX(4deg) } }
