.sheet { padding: 1.6rem; background: white; color: #1c1917; font-size: 0.875rem; box-shadow: 0 0 0 1px #0001, 0 6px 24px #0002 }
.sheet p { margin: 0 }
header { margin-bottom: 0.7rem; padding-bottom: 0.5rem; border-bottom: 3px double currentColor }
.sheet h2 { margin: 0.2rem 0 0; font-size: 1.9rem }
.sheet h3 { margin: 1.3rem 0 0.4rem; font-size: 1.15rem; break-after: avoid }
.verdict { font: 1.1rem var(--font-heading) }

.totals { display: grid; grid-template-columns: repeat(4, 1fr); gap: 0.5rem; margin: 0.8rem 0 0 }
.totals div { display: block }
.totals dt { font-size: 0.8rem; color: #57534e }
.totals dd { margin: 0; font: 700 1.7rem var(--font-heading) }

.returns { margin: 0; padding-left: 1.1rem }
.returns li { break-inside: avoid }
.returns li::marker { color: var(--returned) }
.entries { margin: 0 0 1rem; padding: 0 }
.entries li { display: grid; grid-template-columns: 6.2rem 1fr; margin: 0; padding: 0.4rem 0; border-top: 1px solid #ddd; break-inside: avoid }
/* It has a border and no shading, since browsers leave backgrounds off a printout. */
.sheet .found { width: fit-content; margin-top: 0.3rem; padding: 0.1rem 0.45rem; border: 2px solid currentColor; font-weight: 700 }
.withheld { font-style: italic }
.withheld, .method, small { color: #57534e }
.method { font-size: 0.78rem }

@media print {
  .sheet { padding: 0; box-shadow: none }
}
