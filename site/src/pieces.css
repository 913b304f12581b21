.tray rect { fill: #0b1e24b0; stroke: #ffffff22; stroke-width: 2 }
.tray text { fill: #b4cdd0; font-size: 20px; text-anchor: middle }
.tray .tally { fill: var(--chalk); font: 700 36px var(--font-heading) }

.wedge, .knob circle { cursor: grab; outline: none }
.foam { fill: var(--foam); stroke: #1c7f6c; stroke-width: 2; stroke-linejoin: round }
.pores { stroke: #0d4d40; stroke-width: 2.4; stroke-linecap: round; opacity: 0.25 }
.pin { fill: #f4f6f7; stroke: #44565c; stroke-width: 2 }
.halo { stroke: #0000001f; stroke-width: 8; stroke-linejoin: round }
.hint { fill: #ffffff70; stroke: var(--ink); stroke-width: 3; stroke-dasharray: 7 5; pointer-events: none }
.mark { fill: #ffffff20; stroke: var(--note); stroke-width: 4; pointer-events: none }
.selected .halo { stroke: white }
.focus-ring { display: none; stroke: white; stroke-width: 8; stroke-dasharray: 4 }
.wedge:focus-visible:not(.selected) .focus-ring { display: inline }
.refused .foam { fill: #ff8f7a; stroke: var(--loose) }

.knob path, .track path { fill: none; stroke: white; stroke-width: 3; stroke-linecap: round; pointer-events: none }
.track .arc { stroke-dasharray: 0 7.6 }
.knob circle { fill: white; stroke: #00000030; stroke-width: 2 }
.knob .chevrons { stroke: var(--cobalt); stroke-width: 2.4; stroke-linejoin: round }
