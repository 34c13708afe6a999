.menu-heading {
  margin: 4px 0;
  padding: 8px 8px 0;
  border-top: 1px solid var(--line);
  color: var(--muted-foreground);
  font-size: 12px;
}

.line { display: grid; grid-template-columns: minmax(0, 1fr) 44px; align-items: center; max-width: 22rem }
.line > :global(:last-child) { justify-content: center; gap: 0; color: var(--muted-foreground); text-align: center }
bdi { min-width: 0; overflow-wrap: anywhere; white-space: pre-wrap }
