.flute { fill: #3c2208; opacity: 0.045 }
.seam { stroke: #5b3a1a; stroke-width: 2; opacity: 0.25 }
.wall { fill: #a67a4c }
.wall.shaded { fill: #6f4a28 }
.flap { fill: #d9b382; stroke: #e9cda3; stroke-width: 2; stroke-linejoin: round }
.print { fill: #8d3b24; opacity: 0.75; font: 700 16px var(--font-label); letter-spacing: 6px; text-anchor: middle }

.open-flap { transition: scale 0.15s }
.closed .open-flap { scale: 1 0 }
.lid { animation: fold 0.45s 0.15s backwards ease-out }
.lid .print { font-size: 54px; letter-spacing: 16px }
.tape { stroke: #a9752fc0; stroke-width: 64; stroke-dasharray: 1; animation: unroll 0.35s 0.6s backwards linear }

@keyframes fold { from { scale: 1 0 } }
@keyframes unroll { from { stroke-dashoffset: 1 } }
