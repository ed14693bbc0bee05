.trend { display: grid; grid-template-columns: auto 1fr; gap: .375rem .5rem; margin: 1.25rem 0 0 }
.trend svg { width: 100%; height: 13rem; overflow: visible; border-bottom: 1px solid var(--muted-foreground) }

.scale, figcaption { display: flex; justify-content: space-between; color: var(--muted-foreground); font-size: .8rem }
.scale { flex-direction: column; margin-block: -.6em; text-align: end }
figcaption { grid-column: 2; margin: 0 }

path { vector-effect: non-scaling-stroke }
.grid { stroke: var(--border) }
.with-substitutes { fill: var(--substitute) }
.originals { fill: var(--agreed) }
.target, .floor { stroke: var(--foreground); stroke-width: 2 }
.floor { stroke-dasharray: 4 4 }
