.symbol { font-family: var(--font-heading); font-weight: 700; white-space: nowrap }
.suffix { font-size: 0.74em }
