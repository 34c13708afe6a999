.help { width: min(44rem, 100vw - 16px); max-width: none; background: var(--panel) }

.top { display: flex; align-items: center; justify-content: space-between }
h2 { margin: 0; font: 500 1.6rem / 1.2 var(--font-heading); outline: none }

.prices { flex: none }
.prices :global(:is(td, th)) { height: 30px; padding: 2px 4px }
.prices :global(th:first-child) { width: 55% }
.prices :global(tr) { --row-background: var(--panel) }
.prices :global(th) { background: var(--panel); color: var(--tint) }
.prices :global(td.wrap) { min-width: 0 }
