.slope-drawing { display: block; width: 100%; max-height: var(--drawing-height, 28rem) }

.felt { fill: #f1e7d6 }
.rafters { stroke: #dcc29b }
.battens { stroke: #c9a26b }
.ridge { fill: #a85a3f }
.gutter { fill: light-dark(#2c2f36, #6b707b) }

.band > rect { fill: var(--slate) }
.lighter { stroke: rgb(255 255 255 / 0.08) }
.darker { stroke: rgb(0 0 0 / 0.1) }
.joints { stroke: rgb(10 12 20 / 0.5) }
.edge { stroke: rgb(10 12 20 / 0.55) }

/* Two lots can be of one colour, so a line shows where they meet. */
.seam { stroke: rgb(255 255 255 / 0.6); stroke-width: 1px; vector-effect: non-scaling-stroke }

.labels {
  fill: white;
  stroke: #22242c;
  stroke-linejoin: round;
  paint-order: stroke;
  font-weight: 600;
  text-anchor: middle;
}
.labels text { dominant-baseline: central }

/* They would be too small to read on a phone, and the schedule says the same. */
@media screen and (max-width: 32rem) { .labels { display: none } }
