.toolbar { padding: 8px 12px; border-bottom: 1px solid var(--line) }
.editing { display: flex; flex: auto; flex-wrap: wrap; align-items: center; gap: inherit }
.corrections { display: flex; margin-left: auto }
.control.stepper { gap: 0 }
.stepper output { min-width: 3.6em; text-align: center }
.segmented button { font-size: 16px }

.legend {
  display: flex;
  flex-wrap: wrap;
  gap: 4px 16px;
  margin: 0;
  padding: 8px 12px;
  border-top: 1px solid var(--line);
  color: var(--muted-foreground);
  font-size: 12px;
}
.legend :first-child { margin-right: auto }

.swatch::before {
  content: "";
  display: inline-block;
  width: 18px;
  height: 10px;
  margin-right: 6px;
  border: 1px solid #e9e5f2;
  border-radius: 3px;
}
.swatch.filled::before { border-color: var(--tint); background: var(--tint) }
