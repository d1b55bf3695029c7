.consent { display: grid; gap: 0.5rem }
.households { display: grid; grid-template-columns: repeat(auto-fill, minmax(6.2rem, 1fr)); gap: 0.35rem }
.households label { display: flex; align-items: center; gap: 0.4rem; width: auto; padding: 0.3rem 0.5rem; border: 1px solid var(--border); border-radius: var(--radius); cursor: pointer }
.households .floor-only { grid-column: span 2 }
.households input { margin: 0 }
.letters { margin-left: auto; color: var(--muted-foreground) }
