.row-link { font-weight: 600; text-decoration: none }
.description { display: block; font-weight: 400; color: var(--muted-foreground) }
.cause { display: block; font-weight: 600 }

.home-card { padding: 0.8rem 1rem; border-radius: var(--radius); background: var(--muted) }
.home-card ul { display: grid; grid-template-columns: repeat(auto-fit, minmax(13rem, 1fr)); gap: 0.4rem 1rem; margin: 0.5rem 0 0; padding: 0 }
.home-card li { display: flex; align-items: center; gap: 0.5rem; margin: 0 }
.door-field { width: 7.5rem }
