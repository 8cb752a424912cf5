.flowing { stroke-dasharray: 3 11 }

@media (prefers-reduced-motion: no-preference) {
  .flowing { animation: flow 0.6s linear infinite }
  .needle { transition: transform 0.35s }
}

@keyframes flow { to { stroke-dashoffset: -14 } }
