@import "stet/look";

@palette { color: #0f766e; gray: warm }

:root {
  --font-heading: "Iowan Old Style", Charter, Georgia, serif;
  --night-ground: #0b1120;
  --night-text: #a3b1cb;
  --lamp: #ffd473;
}

/* The building is on the left, and the paperwork on the right. */
.desk { display: grid; grid-template-columns: minmax(0, 1fr) }

.stage {
  display: grid;
  grid-template: auto minmax(0, 1fr) auto / minmax(0, 1fr);
  overflow: hidden;
  color: #eef2fa;
  background: linear-gradient(#0c1428, #16233f 45%, #3a3f60 82%);
}
.stage > header { padding: 1.1rem 1.5rem 0 }
.stage h1 { margin: 0; font-size: 1.65rem }
.stage > header p { margin: 0.2rem 0 0; color: var(--night-text) }

@media screen and (min-width: 60rem) {
  .desk { grid-template-columns: minmax(0, 1fr) minmax(31rem, 43%); height: 100dvh }
}
