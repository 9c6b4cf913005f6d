.current { fill: none; stroke: #ffd9b066; stroke-width: 3; stroke-linecap: round; opacity: 0; animation: rise 4s linear infinite }
.spark { fill: var(--gold); opacity: 0; animation: rise 8s ease-out infinite }

@keyframes rise {
  15%, 45% { opacity: 1 }
  to { transform: translateY(-440px) }
}

@media (prefers-reduced-motion: reduce) {
  .current, .spark { animation: none }
}
