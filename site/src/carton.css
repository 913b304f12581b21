.flute { fill: #3c2208; opacity: 0.045 }
.seam { stroke: #5b3a1a; stroke-width: 2; opacity: 0.25 }
.wall { fill: #a67a4c }
.wall.shaded { fill: #6f4a28 }
.flap { fill: #d9b382; stroke: #e9cda3; stroke-width: 2; stroke-linejoin: round }
.print { fill: #8d3b24; opacity: 0.75; font: 700 16px var(--font-label); letter-spacing: 6px; text-anchor: middle }
