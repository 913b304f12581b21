.rim, .brush, .collar, .studs { fill: none; stroke: var(--cobalt); stroke-linecap: round; stroke-linejoin: round }
.shadow { fill: #1d0f0440; stroke: #1d0f0414; stroke-width: 8 }
.rim { stroke-width: 3 }
.brush { stroke-width: 2.6 }
.fine { stroke-width: 1.5 }
.gilding { stroke: #9a6710; stroke-width: 1.5 }
.cobalt { fill: var(--cobalt) }
.wash { fill: #7c9bdb }
.blush { fill: #d3e0f7 }
.glint { fill: white }
.iris { fill: #dfe9fb; stroke: var(--cobalt); stroke-width: 2.4 }
.petal { fill: #a9c0ec; stroke: var(--cobalt); stroke-width: 1.5 }
.collar { stroke-width: 11 }
.studs { stroke: white; stroke-width: 3.5; stroke-dasharray: 0 11.5 }
.seam { fill: none; stroke: #9a6710; stroke-width: 10; stroke-linejoin: round }
.seam.bright { stroke: #f9d45f; stroke-width: 7 }
