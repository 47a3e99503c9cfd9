.map { margin: 0; overflow: hidden; border: 1px solid var(--border); border-radius: var(--radius); background: var(--card) }
svg { display: block; width: 100%; height: auto; background: var(--land) }

line { stroke-linecap: round }
.verge { stroke: transparent; stroke-width: calc(26px * var(--marks)) }
.surface { stroke: var(--road); stroke-width: calc(8px * var(--marks)) }
a:hover .verge { stroke: color-mix(in srgb, var(--route) 20%, transparent) }
.limited .surface { stroke: var(--limited) }
.barred .surface { stroke: var(--barred) }
.closed .surface { stroke-width: calc(5px * var(--marks)); stroke-dasharray: 0 calc(13px * var(--marks)) }
.highlighted .verge, a:hover .highlighted .verge { stroke: var(--route); stroke-width: calc(18px * var(--marks)) }
.highlighted.open .surface { stroke: var(--route) }

.sign, .corner, .pin { pointer-events: none }
.sign, .corner { scale: var(--marks) }
.pin, .home-count { scale: max(var(--marks), .6) }
.sign .age { fill: #fff; stroke: var(--limited); stroke-width: 5 }
.sign text { fill: #1c1917; font-size: 15px; font-weight: 700; text-anchor: middle; dominant-baseline: central }
.sign .no-entry { fill: var(--barred); stroke: #fff; stroke-width: 2 }
.sign rect { fill: #fff }

.corner circle { fill: var(--card); stroke: var(--muted-foreground); stroke-width: 3 }
.corner text {
  fill: var(--foreground);
  font-size: 17px;
  text-anchor: middle;
  stroke: var(--land);
  stroke-width: 5;
  stroke-linejoin: round;
  paint-order: stroke;
}
.pin { fill: var(--route) }
.pin.school { fill: var(--foreground) }
.pin text { fill: var(--card); font-size: 17px; font-weight: 600; text-anchor: middle; dominant-baseline: central }

.home-count circle { fill: var(--bus); stroke: var(--card); stroke-width: 3 }
.home-count text { fill: var(--on-bus); font-size: 17px; font-weight: 700; text-anchor: middle; dominant-baseline: central }
.home-count.loses circle { fill: var(--barred) }
.home-count.loses text { fill: #fff }

@media (max-width: 40rem) {
  .corner text { font-size: 25px }
  .sign, .home-count { scale: calc(1.45 * var(--marks)) }
}

figcaption { display: flex; flex-wrap: wrap; gap: .25rem 1rem; margin: 0; padding: .5rem .75rem; font-size: .8rem; color: var(--muted-foreground) }
.key { display: inline-block; width: 1.25rem; margin-inline-end: .4rem; vertical-align: middle; border-top: 4px solid var(--road) }
.key.chosen { border-color: var(--route); border-width: 7px }
.key.limited { border-color: var(--limited) }
.key.barred { border-color: var(--barred) }
.key.closed { border-top-style: dotted }
