.hat { display: block; width: 100%; overflow: visible; stroke-linejoin: round }
.lighting { position: absolute; width: 0; height: 0 }

.knitting { filter: drop-shadow(0 40px 50px #3a201040) }
.to-come { fill: color-mix(in srgb, var(--foreground) 9%, transparent) }

.ground { fill: color-mix(in oklab, var(--main-yarn) 74%, #35190f) }
.main, .purls { stroke: color-mix(in oklab, var(--main-yarn) 78%, #35190f); stroke-width: 2.5 }
.main { fill: var(--main-yarn) }
.purls { fill: color-mix(in oklab, var(--main-yarn) 86%, #35190f) }
.contrast { fill: var(--contrast-yarn); stroke: color-mix(in oklab, var(--contrast-yarn) 80%, #35190f); stroke-width: 5 }
.holes { fill: color-mix(in oklab, var(--main-yarn) 35%, #24130f); stroke: var(--main-yarn); stroke-width: 7 }
