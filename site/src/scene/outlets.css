.steam circle { opacity: 0.7 }

@media (prefers-reduced-motion: no-preference) {
  .spray { animation: fall 0.3s linear infinite }
  .steam circle { animation: rise 2.4s ease-out infinite }
  .steam circle:nth-child(2) { animation-delay: -0.8s }
  .steam circle:nth-child(3) { animation-delay: -1.6s }
}

@keyframes fall { to { stroke-dashoffset: -16 } }

@keyframes rise {
  from { opacity: 0; translate: 0 12px }
  30% { opacity: 0.85 }
  to { opacity: 0; translate: 0 -26px }
}
