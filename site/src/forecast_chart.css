figure { margin: 0; font-size: .8125rem; color: var(--muted-foreground) }
.plot { position: relative; height: 15rem; margin-top: 1.5rem; border-bottom: 1px solid var(--input) }
svg { display: block; width: 100%; height: 100%; overflow: visible }
polyline { fill: none; stroke: var(--chart-1); stroke-width: 2.5; stroke-linejoin: round; vector-effect: non-scaling-stroke }
.waiting-or-planned { stroke: var(--success-mark); stroke-width: 2; stroke-dasharray: 5 4 }
.area { fill: var(--chart-1); opacity: .15 }

.required { position: absolute; border-top: 1px dashed var(--destructive); color: var(--destructive) }
.required > span { position: absolute; right: 0; bottom: .125rem; white-space: nowrap }
.today { position: absolute; inset-block: 0; left: 50%; border-left: 1px solid var(--input); color: var(--foreground) }
.today > span { position: absolute; bottom: 100%; translate: -50%; font-weight: 600; white-space: nowrap }

/* The two ends have half a column each, so that every other date is centered on its day. */
.axis { display: flex; margin-top: .375rem; text-align: center; white-space: nowrap }
.axis > span { flex: 2 }
.axis > :first-child { flex: 1; text-align: left }
.axis > :last-child { flex: 1; text-align: right }

figcaption { display: flex; flex-wrap: wrap; gap: .25rem 1.5rem; margin-top: 1rem }
.key::before { content: ""; display: inline-block; width: 1.25rem; margin-inline-end: .5rem; border-top: 2px solid var(--chart-1); vertical-align: middle }
.dashed::before { border-top: 2px dashed var(--success-mark) }
