.group { display: grid; gap: 0.5rem }
.cluster { border: 1px solid var(--border); border-radius: var(--radius) }
.cluster:hover, .cluster.open { border-color: var(--route) }
.cluster.open { background: color-mix(in srgb, var(--route) 7%, transparent) }

.summary { display: grid; grid-template-columns: 2rem minmax(0, 1fr); gap: 0.15rem 0.5rem; width: 100%; padding: 0.7rem 0.9rem; text-align: start }
.summary strong { display: flex; align-items: center; gap: 0.4rem; font-size: 1.05rem }
.rank { grid-row: span 3; align-self: start; font: 700 1.7rem/1 var(--font-heading); color: var(--route) }
.figures { color: var(--muted-foreground) }
.history { width: 100%; height: 7px; margin-top: 0.3rem; border-radius: 4px; background: var(--border); fill: var(--route) }

.outbreaks { display: flex; flex-wrap: wrap; gap: 0.35rem; padding: 0 0.9rem 0.8rem 3.4rem }
.outbreaks p { flex-basis: 100% }
.outbreaks .next { margin-top: 0.3rem }
.members { display: grid; gap: 0.4rem; margin: 0 0.5rem; padding: 0.3rem 0; border-top: 1px solid var(--border) }
