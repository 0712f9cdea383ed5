path { fill: none; stroke-linejoin: round; stroke-linecap: round }

.groove { stroke: #2a130540; stroke-width: 1.3 }
.rim-side { stroke: #4a2610; stroke-width: 12 }
.rim { stroke: #c08638; stroke-width: 8 }
.rim-glint { stroke: #ffe3a3; stroke-width: 2; opacity: 0.75 }

.lines { stroke-width: 2; stroke-dasharray: 6 16; opacity: 0.7; transition: 0.3s }
.lines.featured { stroke-width: 5; opacity: 1 }
