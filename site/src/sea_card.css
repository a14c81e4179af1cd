.sea-card { overflow: hidden; border: 1px solid var(--border); border-radius: 1rem; background: var(--card); box-shadow: 0 10px 30px -18px #082f4980; print-color-adjust: exact; container-type: inline-size }
h2, h3, p { margin: 0 }

header { position: relative; display: flex; flex-wrap: wrap; align-items: center; gap: 1rem; padding: 1.5rem 1.5rem 2.25rem; background: var(--deep-sea); color: var(--on-deep-sea) }
header p { color: var(--on-deep-sea-muted) }
/* A row of circles makes the waves along the header's lower edge. */
header::after { content: ""; position: absolute; inset: auto 0 -1px; height: 10px; background: radial-gradient(circle at 50% -12px, transparent 19px, var(--card) 20px) 0 0 / 30px 10px }
.emblem { width: 2.75rem; height: 2.75rem; stroke-width: 1.5 }
.holder { flex: 1 1 12rem; min-width: 0 }
.holder p { font-size: .75rem; letter-spacing: .12em; text-transform: uppercase }
.holder h2 { font-size: 1.625rem }
.tally strong { font-size: 1.25rem }
.no-gear { padding: 2rem 1.5rem; color: var(--muted-foreground) }

ul { margin: 0; padding: 0; list-style: none }
.qualification { --mark: var(--chart-1); position: relative; display: grid; gap: .625rem 2rem; align-items: center; padding: 1.125rem 1.5rem; break-inside: avoid }
.qualification + .qualification { border-top: 1px solid var(--border) }
.qualification > :first-child { display: flex; align-items: center; justify-content: space-between; gap: .25rem }
.qualification p { color: var(--muted-foreground); font-size: .8125rem }
.qualification strong, h3 { color: var(--foreground); font-size: 1rem }
.qualification:hover { background: var(--muted) }
h3 > a { display: inline-flex; align-items: center; gap: .25rem; color: inherit; text-decoration: none }
/* The link covers its whole row. */
h3 > a::after { content: ""; position: absolute; inset: 0 }
.current { --mark: var(--success-mark) }
.lapsing { --mark: var(--warning-mark) }
.lapsed { --mark: var(--destructive) }
.remark { display: flex; align-items: center; gap: .5rem }

.gauge { display: flex; overflow: hidden; height: .5rem; margin-top: .375rem; border-radius: 1rem; background: var(--accent) }
.counted { background: var(--mark) }
.waiting { background: repeating-linear-gradient(120deg, var(--mark) 0 2px, transparent 2px 5px) }

@container (min-width: 40rem) {
  .tally { text-align: end }
  .qualification { grid-template-columns: 3fr 4fr 5fr }
  .qualification > :first-child { flex-direction: column; align-items: start }
  .remark { grid-column: 2 / -1 }
}
