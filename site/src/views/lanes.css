.lane { margin-top: 4px }

.heading {
  position: sticky;
  left: 0;
  display: flex;
  align-items: baseline;
  gap: 10px;
  width: fit-content;
  color: var(--muted-foreground);
  font-size: 12px;
}
.cost::before { content: "·"; margin-right: 10px }

.title {
  position: relative;
  width: auto;
  padding: 0 0 0 var(--gutter);
  color: var(--tint);
  font: italic 600 17px / 26px var(--font-heading);
}
.title::before {
  content: "";
  position: absolute;
  top: 7px;
  left: 13px;
  width: 13px;
  height: 13px;
  border: 1.5px solid;
  border-radius: 50%;
}
.chosen .title::before { background: currentColor; box-shadow: inset 0 0 0 2px var(--panel) }

.chords {
  display: grid;
  grid-auto-columns: minmax(0, 1fr);
  grid-auto-flow: column;
  padding: 0 0 2px var(--gutter);
}

.chord {
  --wash: 8%;
  position: relative;
  display: grid;
  place-content: center;
  gap: 0;
  width: auto;
  height: 42px;
  padding: 0;
  background: color-mix(in srgb, var(--tint) var(--wash), var(--panel));
  color: color-mix(in srgb, var(--tint) 50%, #bbb);
  container-type: inline-size;
  line-height: 19px;
  text-align: center;
  outline-offset: -2px;
  transition: background-color 0.15s, color 0.15s;
}
/* The two halves of a bar share one rounded shape. */
.chord:nth-child(odd) { margin: 0 0.5px 0 2px; border-radius: 8px 0 0 8px }
.chord:nth-child(even) { margin: 0 2px 0 0.5px; border-radius: 0 8px 8px 0 }
.chosen .chord { --wash: 22%; color: #fff }
.lane .chord:hover { --wash: 36% }

.chord :global(.symbol) { font-size: min(18px, 29cqw) }
.numeral { font-size: 10px; line-height: 13px; opacity: 0.8; white-space: nowrap }

.flash { position: absolute; inset: 0; border-radius: inherit; background: var(--tint); opacity: 0 }
@media (prefers-reduced-motion: no-preference) {
  .flash { animation: flash 1.1s ease-out }
}
@keyframes flash { from { opacity: 0.6 } }

.lane .chord.pinned { background: var(--tint); color: var(--ink) }
.chord[aria-current="true"] { box-shadow: inset 0 0 0 2px #fff }
.lane.chosen .chord.sounding { background: color-mix(in srgb, var(--tint) 55%, #fff); color: var(--ink) }

.pin {
  position: absolute;
  top: -7px;
  right: 0;
  width: 15px;
  height: 15px;
  padding: 2px;
  border-radius: 50%;
  background: #fff;
  fill: currentColor;
}
