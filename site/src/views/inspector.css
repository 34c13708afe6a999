.inspector { display: flex; flex-direction: column; padding: 6px 14px 12px }

.position { display: flex; align-items: center; margin-right: -8px }
.position h2 {
  margin: 0 auto 0 0;
  color: var(--muted-foreground);
  font: 600 11px var(--font-sans);
  letter-spacing: 0.08em;
  text-transform: uppercase;
}

.heading { display: grid; grid-template-columns: 1fr auto; align-items: center }
.name { color: var(--tint); font-size: 36px; line-height: 1.15; white-space: nowrap }
.name small { margin-left: 8px; color: var(--muted-foreground); font-size: 13px }
.heading p { grid-column: 1 / -1; margin: 0; color: var(--muted-foreground); font-size: 13px }
.heading b { color: var(--foreground); word-spacing: 3px }

.bill { display: grid; gap: 6px; margin: 10px 0 12px; font-size: 13px; line-height: 1.3 }
.bill, .total { padding-top: 8px; border-top: 1px solid var(--line) }
.bill div { display: flex; justify-content: space-between; gap: 12px }
.bill dt { margin: 0; color: inherit; font: inherit }
.bill dd { margin: 0; font-variant-numeric: tabular-nums }
.bill small { display: block; margin-top: 1px; color: var(--muted-foreground); font-size: 11.5px }
.bill :global(.chips) { margin-bottom: 2px }
.total { color: var(--tint); font-weight: 600 }
