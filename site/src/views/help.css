.help { width: min(44rem, 100vw - 16px); max-width: none }

.top { display: flex; align-items: center; justify-content: space-between }
h2 { margin: 0; font-size: 1.5rem; outline: none }

.prices { flex: none }
.prices :global(:is(td, th)) { height: 30px; padding: 2px 4px }
.prices :global(th:first-child) { width: 55% }
