.door-plate { position: relative; z-index: 2; flex: none; width: 3rem; padding: 0.15rem 0; border-radius: 3px; background: var(--lamp); color: #3a2a00; font-weight: 700; text-align: center }
.about { display: grid; flex: 1 }
.headline { display: flex; justify-content: space-between; gap: 1rem }
time { color: var(--muted-foreground) }

.rows { margin: 0; padding: 0; list-style: none }
.rows li { margin: 0 }
.report { display: flex; align-items: start; gap: 0.8rem; padding: 0.5rem 0.5rem 0 }

/* These homes aren't lit, so nor are their plates. */
.taken-off { margin: 0; padding: 0.7rem 0 0; border-top: 2px dashed var(--border) }
.taken-off h4 { margin: 0; font: 700 1.05rem var(--font-heading) }
.taken-off > :is(h4, p) { padding-inline: 0.5rem }
.taken-off .door-plate { background: none; box-shadow: inset 0 0 0 1px var(--muted-foreground); color: var(--muted-foreground) }

/* A cause is quiet until it's recorded, so that it doesn't crowd the report. */
.cause { display: inline-flex; flex-wrap: wrap; align-items: center; gap: 0 0.25rem; font-size: 0.8rem; color: var(--muted-foreground) }
.cause > :global(button) { width: auto; min-width: 0; min-height: 1.6rem; padding-block: 0; border-color: transparent; background-color: transparent; box-shadow: none; font-size: inherit; color: inherit }
.cause > :global(button:hover), .recorded > :global(button) { border-color: var(--border); color: var(--foreground) }
.recorded > :global(button) { font-weight: 600 }
.row-cause { margin: 0.1rem 0 0.4rem 4.3rem }

@media (pointer: coarse) {
  .cause > :global(button) { min-height: 2.25rem }
}
