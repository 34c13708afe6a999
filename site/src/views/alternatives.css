.search { display: grid; grid-template-columns: auto minmax(0, 1fr); align-items: center; gap: 16px; margin-bottom: 8px }
.search h3 { margin: 0; font: italic 600 17px var(--font-heading) }

.alternatives {
  flex: 1 1 auto;
  height: 300px;
  min-height: 0;
  font-size: 13px;
  scrollbar-width: thin;
}
.alternatives :global(tr) { --row-background: var(--panel) }
.alternatives :global(th) { background: var(--panel) }
.alternatives :global(.symbol) { font-size: 16px }
.alternatives :global(:is(td, th)) { height: 35px; padding: 0 0 0 4px }
.alternatives :global([aria-pressed="true"]) { background: var(--tint); color: var(--ink) }

.hear { display: flex; justify-content: start; align-items: center; gap: 8px; width: 100%; height: 32px; padding: 0 }
.hear :global(svg) { color: var(--muted-foreground) }
.hear:hover, .hear:hover :global(svg) { color: var(--tint) }
