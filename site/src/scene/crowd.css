@media (prefers-reduced-motion: no-preference) {
  .camper { transition: transform 0.35s ease-in-out }
}
