.bar { position: relative; display: flex; width: 100%; min-width: 9rem; height: .875rem; background: var(--muted) }
.bar.large { height: 2rem }
.bar, .part, .swatch { print-color-adjust: exact }
.mark, .floor { position: absolute; inset-block: -.25rem; width: 2px; margin-inline-start: -1px; background: var(--foreground) }

.originals { background: var(--agreed) }
.substitutes { background: var(--substitute) }
.open { background: repeating-linear-gradient(135deg, var(--border) 0 3px, var(--muted) 0 6px) }
.unfilled { background: var(--dropped) }

.legend { display: flex; flex-wrap: wrap; gap: .375rem 1.25rem; margin: 0; padding: 0; list-style: none }
.legend li { display: flex; align-items: center; gap: .4rem; margin: 0; color: var(--muted-foreground) }
.legend b { color: var(--foreground) }
.swatch { width: .875rem; height: .875rem; border-radius: 2px }
.swatch.line { width: 2px; background: var(--foreground) }
.floor, .swatch.dotted { width: 2px; background: repeating-linear-gradient(var(--foreground) 0 3px, transparent 0 6px) }
