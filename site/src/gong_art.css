path { fill: none; stroke-linejoin: round; stroke-linecap: round }

.groove { stroke: #2a130540; stroke-width: 1.3 }
.rim-side { stroke: #4a2610; stroke-width: 12 }
.rim { stroke: #c08638; stroke-width: 8 }
.rim-glint { stroke: #ffe3a3; stroke-width: 2; opacity: 0.75 }

.rope { stroke: #7d1a2c; stroke-width: 7 }
.rope.twist { stroke: #c2384c; stroke-width: 4; stroke-dasharray: 4 9 }
.eyelet { fill: none; stroke: #e9b865; stroke-width: 3.5 }

/* The transition names its properties, since a path's shape is one too, and would trail the metal. */
.lines { stroke-width: 2.5; stroke-dasharray: 6 16; opacity: 0.9; transition: stroke-width 0.3s, opacity 0.3s }
.line-bed { stroke: #1b0a0550; stroke-width: 5 }
.lines.featured { stroke-width: 5; opacity: 1 }
