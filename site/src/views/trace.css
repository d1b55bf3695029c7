.picked header { display: flex; align-items: center; justify-content: space-between; gap: 0.5rem }
.picked button { flex: none }
.picked h2 { margin: 0.15rem 0 }
.picked q { font: italic 1.1rem var(--font-heading) }

.controls { display: grid; gap: 0.7rem }
.routes { display: grid; grid-template-columns: 1fr 1fr; gap: 0.5rem }
.route {
  display: flex;
  align-items: center;
  gap: 0.6rem;
  width: auto;
  padding: 0.45rem 0.7rem;
  border: 1px solid var(--border);
  border-radius: var(--radius);
  font-weight: 600;
  line-height: 1.3;
  cursor: pointer;
}
.route:has(:checked) { border-color: var(--route); background: color-mix(in srgb, var(--route) 8%, transparent) }
.route small { display: block; font-weight: 400; color: var(--muted-foreground) }
.route input { flex: none; margin: 0 0 0 auto }
.switches { --gap: 0.4rem 1.5rem }

.funnel { display: grid; grid-template-columns: repeat(4, 1fr); margin: 0; padding: 0; list-style: none }
.funnel li { margin: 0; padding-inline: 0.7rem 0.2rem; border-left: 2px solid var(--border); font-size: 0.8rem; line-height: 1.25; color: var(--muted-foreground) }
.funnel strong { display: block; font: 700 1.7rem var(--font-heading); color: var(--foreground) }

.finding { display: flex; flex-wrap: wrap; align-items: center; gap: 0.6rem; padding: 0.8rem 1rem; border-radius: var(--radius); background: color-mix(in srgb, var(--lamp) 26%, transparent) }
.finding div { flex: 1 1 14rem }

.chain { margin: 0; padding: 0; list-style: none }
.chain li { position: relative; display: flow-root; margin: 0; border-radius: var(--radius) }
.chain li > button { display: flex; align-items: start; gap: 0.8rem; width: 100%; padding: 0.5rem 0.5rem 0; border-radius: var(--radius); text-align: start }
.chain li:has(> button:is(:hover, [aria-current])) { background: var(--muted) }

/* A pipe runs from each door plate to the next. */
.chain li:not(:last-child)::before { content: ""; position: absolute; top: 1.2rem; left: calc(2rem - 2px); z-index: 1; width: 4px; height: 100%; background: var(--border); pointer-events: none }
.reason { color: var(--muted-foreground) }

@media (max-width: 30rem) {
  .route { gap: 0.3rem; padding-inline: 0.5rem }
  .route :global(.route-icon) { display: none }
}
