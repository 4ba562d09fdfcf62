.puff { opacity: 0 }

@media (prefers-reduced-motion: no-preference) {
  .puff { animation: billow 1.3s ease-out }
}

@keyframes billow {
  from { opacity: 1; scale: 0.4 0.15 }
  to { opacity: 0; scale: 1.2; translate: 0 -6px }
}
