.mark { stroke-width: 5; stroke-linecap: round }
.mark-shadow { stroke: #1b0a05c0; stroke-width: 10 }

.plumb { stroke: #fff8; stroke-width: 1.5; stroke-dasharray: 2 6 }
.shadow { fill: #140602b0; stroke: white; stroke-width: 2 }

text { text-anchor: middle; font-weight: 700 }

.tag { opacity: 0.88 }
.tag rect { fill: #190d13; stroke: #190d13; stroke-width: 2 }
.tag text { fill: currentColor }
.tag.feeds rect { fill: currentColor }
.tag.feeds text { fill: #190d13 }
.tag.featured { opacity: 1 }
.tag.featured rect { stroke: white; stroke-width: 3 }
.change { font-size: 17px }
.name { font-size: 11.5px }

.flash { --reach: 1.3; fill: none; stroke: #fff3d6; stroke-width: 2; animation: spread 0.5s ease-out both }
.flash.hard { --reach: 3.5 }

.outcome {
  font-size: 26px;
  stroke: #190d13;
  stroke-width: 5;
  stroke-linejoin: round;
  paint-order: stroke;
  animation: drift 1.3s ease-out both;
}

@keyframes spread {
  from { scale: 0.3 }
  to { scale: var(--reach); opacity: 0 }
}

@keyframes drift {
  60% { opacity: 1 }
  to { translate: 0 -44px; opacity: 0 }
}
