.body { transform-origin: 0 -22px; transition: rotate 0.25s }
.body.leaping { rotate: -32deg }
.body.diving { rotate: 88deg; transition-duration: 0.06s }

.limbs, .rush { fill: none; stroke-linecap: round; stroke-linejoin: round }
.limbs { stroke: #f5b06e; stroke-width: 2.6 }
.outline { stroke: #2b1008; stroke-width: 5.5 }
.feelers { stroke-width: 1.5 }
.rush { stroke: #fff8; stroke-width: 2 }
