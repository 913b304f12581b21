path { fill: none; stroke: #fff3d6; stroke-width: 3; stroke-linecap: round; stroke-linejoin: round }
.arrow { opacity: 0.85 }
.pivot circle { fill: var(--loose); stroke: white; stroke-width: 2.5 }
.weak-arrow, .weak-pivot polygon { fill: var(--weak); stroke: white; stroke-width: 2 }
