.element { fill: none; stroke: #4b5563; stroke-width: 2; stroke-linejoin: round }
.flame { fill: #6b7480 }
.is-on .element { stroke: #ffd84d; filter: drop-shadow(0 0 2px #e2401c) }
.is-on .flame { fill: #ffc83d }

@media (prefers-reduced-motion: no-preference) {
  .is-on .fan { animation: whirl 0.9s linear infinite }
}

@keyframes whirl { to { transform: rotate(360deg) } }
