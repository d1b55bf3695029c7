@import "stet/look";

@palette { color: #0f766e; gray: warm }

:root {
  --font-heading: "Iowan Old Style", Charter, Georgia, serif;
  --night-ground: #0b1120;
  --night-text: #a3b1cb;
  --lamp: #ffd473;
  --returned: light-dark(#b4232f, #ff6b78);
}

/* The building is on the left, and the paperwork on the right. */
.desk { display: grid; grid-template-columns: minmax(0, 1fr) }

.stage {
  display: grid;
  grid-template: auto minmax(0, 1fr) auto / minmax(0, 1fr);
  overflow: hidden;
  color: #eef2fa;
  background: linear-gradient(#0c1428, #16233f 45%, #3a3f60 82%);
}
.stage > header { padding: 1.1rem 1.5rem 0.4rem }
.stage h1 { margin: 0; font-size: 1.65rem }
.stage > header p { margin: 0.2rem 0 0; color: var(--night-text) }
.picture { position: relative; min-height: 0; height: min(95vw + 2.5rem, 85vh) }
.stage > footer { margin: 0; padding: 0 1.5rem 0.7rem; background: var(--night-ground) }

.paperwork { display: flex; flex-direction: column; min-height: 0; outline: none }
.paperwork [role=tablist] { flex: none; margin: 0; padding: 0.5rem 1.5rem 0 }
.paperwork [role=tab] { font-size: 1rem }
.storage-warning { position: sticky; top: 0; z-index: 3; flex: none; margin: 0.5rem 1.5rem 0 }
:root:has(.storage-warning) { scroll-padding-top: 5rem }
.panel { display: grid; grid-template-columns: minmax(0, 1fr); grid-auto-rows: max-content; gap: 1.1rem; margin: 0; padding: 1.25rem 1.5rem 2rem; overflow-y: auto }
.panel :where(h2, h3, p) { margin: 0 }
.panel h2 { font-size: 1.5rem }
.panel h3 { font-size: 1.15rem }
h1, h2, h3 { font-family: var(--font-heading); letter-spacing: 0 }

.eyebrow { font-size: 0.8rem; color: var(--muted-foreground) }
.returned { color: var(--returned); font-weight: 600 }
.span { display: flex; align-items: center }
.span span { flex: 0 0 7rem }
.span input { flex: 1 }

/* Each kind of connection has one color, on the paperwork and on the building. */
.route-drain { --route: light-dark(#0b7f83, #4fe3dc) }
.route-wall { --route: light-dark(#bd5119, #ff9a62) }
.route-roof { --route: light-dark(#6d4bc4, #c0a6ff) }
.route-above { --route: light-dark(#4a7d10, #aee86a) }
.route-icon { display: inline-flex; font-size: 1.15rem; color: var(--route) }

@media screen and (min-width: 60rem) {
  .desk { grid-template-columns: minmax(0, 1fr) minmax(31rem, 43%); height: 100dvh }
  .picture { height: auto }
}

.printout { display: none }

@media print {
  :root, body { background: white }
  .desk { display: none }
  .printout { display: block }
}
