.toolbar { padding: 8px 12px; border-bottom: 1px solid var(--line) }
.key { display: flex; align-items: center }

/* There's room for any key's name, so that the buttons stay under the pointer as it changes. */
.key select { min-width: 12.3em; margin-right: 2px }

.editing { display: flex; flex: auto; flex-wrap: wrap; align-items: center; gap: inherit }
.corrections { display: flex; margin-left: auto }
.control.stepper { gap: 0 }
.stepper output { min-width: 3.6em; text-align: center }
.segmented button { font-size: 16px }

/* The tools are set close, so that they take two rows on a laptop, or one on a wide one. */
@media (min-width: 601px) and (not (pointer: coarse)) {
  .toolbar { column-gap: 12px }
  .control { gap: 6px }
  :is(.key, .stepper) :global(.icon) { width: 24px; min-width: 0; padding-inline: 0 }
}

.legend {
  display: flex;
  flex-wrap: wrap;
  gap: 4px 16px;
  margin: 0;
  padding: 8px 12px;
  border-top: 1px solid var(--line);
  color: var(--muted-foreground);
  font-size: 12px;
}
.legend :first-child { margin-right: auto }

.swatch::before {
  content: "";
  display: inline-block;
  width: 18px;
  height: 10px;
  margin-right: 6px;
  border: 1px solid #e9e5f2;
  border-radius: 3px;
}
.swatch.filled::before { border-color: var(--tint); background: var(--tint) }
@media (forced-colors: active) {
  .swatch.filled::before { forced-color-adjust: none; border-color: CanvasText; background: CanvasText }
}
