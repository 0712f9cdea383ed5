@import "stet/look";

@palette { color: #f2b84b; gray: warm }

body { background: #150a10 }

.stage { position: relative; aspect-ratio: 1000 / 860; width: min(100%, 100dvh * 1000 / 860) }
.stage canvas { position: absolute; left: 0; width: 100% }
