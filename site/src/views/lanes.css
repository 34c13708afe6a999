.lane { margin-top: 4px }

.heading {
  position: sticky;
  left: 0;
  display: flex;
  align-items: baseline;
  gap: 10px;
  width: fit-content;
  color: var(--muted-foreground);
  font-size: 12px;
}
.cost::before { content: "·"; margin-right: 10px }

.title {
  position: relative;
  width: auto;
  padding: 0 0 0 var(--gutter);
  color: var(--tint);
  font: italic 600 17px / 26px var(--font-heading);
}
.title::before {
  content: "";
  position: absolute;
  top: 7px;
  left: 13px;
  width: 13px;
  height: 13px;
  border: 1.5px solid;
  border-radius: 50%;
}
.chosen .title::before { background: currentColor; box-shadow: inset 0 0 0 2px var(--panel) }

.chords {
  display: grid;
  grid-auto-columns: minmax(0, 1fr);
  grid-auto-flow: column;
  padding: 0 0 2px var(--gutter);
}

.chord {
  --wash: 8%;
  position: relative;
  display: grid;
  place-content: center;
  grid-column: span var(--length);
  gap: 0;
  width: auto;
  height: 42px;
  min-width: 0;
  margin: 0 0.5px;
  padding: 0;
  border-radius: 0;
  background: color-mix(in srgb, var(--tint) var(--wash), var(--panel));
  color: color-mix(in srgb, var(--tint) 50%, #bbb);
  container-type: inline-size;
  line-height: 19px;
  text-align: center;
  outline-offset: -2px;
  transition: background-color 0.15s, color 0.15s;
}
/* The two halves of a bar share one rounded shape. */
.chord.opens-bar { margin-left: 2px; border-start-start-radius: 8px; border-end-start-radius: 8px }
.chord.closes-bar { margin-right: 2px; border-start-end-radius: 8px; border-end-end-radius: 8px }
.chosen .chord { --wash: 22%; color: #fff }
.lane .chord:hover { --wash: 36% }

.chord :global(.symbol) { font-size: clamp(min(14px, 45cqw), 29cqw, 18px) }
.numeral { font-size: 10px; line-height: 13px; opacity: 0.8; white-space: nowrap }

/* A narrow chord gives both its lines to a long name, and under one eighth a name stands on end. */
@container (20px <= width < 44px) {
  .wordy :global(.symbol) { width: 100cqw; line-height: 15px; white-space: normal }
  .wordy :global(.suffix) { display: inline-block; width: 100%; font-size: 10px; line-height: 13px }
  .wordy .numeral { display: none }
}
@container (width < 20px) {
  .chord :global(.symbol) { font-size: 10px; line-height: 1; writing-mode: sideways-lr }
  .numeral { display: none }
}

.flash { position: absolute; inset: 0; border-radius: inherit; background: var(--tint); opacity: 0 }
@media (prefers-reduced-motion: no-preference) {
  .flash { animation: flash 1.1s ease-out }
}
@keyframes flash { from { opacity: 0.6 } }

.lane .chord.pinned { background: var(--tint); color: var(--ink) }
.chord[aria-current="true"] { box-shadow: inset 0 0 0 2px #fff }
.lane.chosen .chord.sounding { background: color-mix(in srgb, var(--tint) 55%, #fff); color: var(--ink) }

.pin {
  position: absolute;
  top: -7px;
  right: 0;
  width: 15px;
  height: 15px;
  padding: 2px;
  border-radius: 50%;
  background: #fff;
  fill: currentColor;
}

/* The look would leave the selected chord in its usual colors, where a forced name can't be read. */
@media (forced-colors: active) {
  .chord { forced-color-adjust: auto }
  .chord[aria-current="true"] { border: 3px solid }
}
