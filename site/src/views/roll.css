.ruler, .roll { --step: calc(100% / var(--steps)); position: relative }

.ruler {
  height: 20px;
  margin-left: var(--gutter);
  overflow: hidden;
  color: var(--muted-foreground);
  font-size: 11px;
  line-height: 20px;
}
/* The last bar may be too short for its number, which then moves left. */
.ruler span { position: absolute; left: min(var(--start) * var(--step), 100% - 2ch - 4px); padding-left: 4px }

.frame {
  --rows: 27;
  --row-height: clamp(var(--smallest-cell), round(down, (100dvh - 462px) / 27, 1px), 22px);
  display: grid;
  grid-template-columns: var(--gutter) 1fr;
  height: calc(var(--rows) * var(--row-height));
  user-select: none;
  -webkit-user-select: none;
}

.keyboard { position: sticky; left: 0; z-index: 4; overflow: hidden; border-radius: 6px 0 0 6px }
.keyboard div {
  height: var(--row-height);
  padding-left: 6px;
  background: #d5d1dc;
  box-shadow: inset 0 -1px #0002;
  color: #45404f;
  font-size: 10px;
  line-height: var(--row-height);
}
.keyboard div:hover { cursor: pointer; filter: brightness(1.2) }
.keyboard .black { background: linear-gradient(90deg, #26232f 72%, #d5d1dc 0); color: #d5d1dc }
.keyboard .tonic { box-shadow: inset -5px 0 var(--tint); font-weight: 800 }

.roll { background: var(--well) }

/* There's a faint line at each step, and stronger ones at each pulse and bar. */
.roll::after {
  content: "";
  position: absolute;
  inset: 0;
  background: linear-gradient(90deg, #ffffff08 1px, transparent 0) 0 0 / var(--step);
  pointer-events: none;
}
.pulse { width: 1px; background: #ffffff0e }
.bar-line { background: #ffffff30 }

.in-key, .band, .note, .preview {
  position: absolute;
  top: calc((var(--row) - 1) * var(--row-height));
  left: calc(var(--start) * var(--step));
  width: calc(var(--length) * var(--step));
  height: var(--row-height);
}

.in-key { left: 0; width: 100%; background: #ffffff09; box-shadow: inset 0 -1px var(--well) }

.band {
  background: color-mix(in srgb, var(--tint) 13%, transparent);
  box-shadow: inset 0 -1px var(--well);
}

.note, .preview {
  z-index: 2;
  overflow: hidden;
  padding-left: 2px;
  border: 1px solid #e9e5f2;
  border-radius: 4px;
  background: #22202e;
  color: #fff;
  font-size: 10px;
  font-weight: 700;
  line-height: calc(var(--row-height) - 2px);
  white-space: nowrap;
  transition: background-color 0.25s;
}
.note.belongs { border-color: #0008; background: var(--tint); color: var(--ink) }
.note.short { padding: 0; font-size: 9px; letter-spacing: -0.6px; text-align: center }

/* Cut short, F♯♯ would read as another note. So it gets the borders' room, and is narrowed to fit. */
.note.short.long-name { display: flex; justify-content: center; border-inline: 0; container-type: inline-size }
.note.short.long-name span { letter-spacing: -0.3px }
@container (width < 17px) {
  .note.short.long-name span { scale: 0.8 1 }
}

.note.tied-back { border-left: 0; border-start-start-radius: 0; border-end-start-radius: 0 }
.note.tied-on { border-right: 0; border-start-end-radius: 0; border-end-end-radius: 0 }

/* A finger scrolls the score, unless it lands on a note. */
.roll { cursor: crosshair; touch-action: manipulation }
.note { touch-action: none }
.grip-body { cursor: grab }
.grip-tail { cursor: ew-resize }

.preview { z-index: 1; border: 1px dashed #fff9; background: #ffffff18; pointer-events: none }

.invitation {
  position: absolute;
  top: 38%;
  z-index: 1;
  width: min(100%, 100vw - 100px);
  padding: 0 16px;
  font: italic 22px / 1.3 var(--font-heading);
  text-align: center;
  pointer-events: none;
}

.pulse, .selection, .playhead { position: absolute; inset-block: 0; left: calc(var(--start) * var(--step)); pointer-events: none }
.selection { width: calc(var(--length) * var(--step)); background: #ffffff0d; box-shadow: inset 0 -2px var(--tint) }

/* The playhead is drawn anew at each step, and glides across it. */
.playhead { z-index: 3; width: 0; border-right: 2px solid #fff }
@media (prefers-reduced-motion: no-preference) {
  .playhead { animation: glide calc(var(--seconds) * 1s) linear forwards }
}
@keyframes glide { to { width: var(--step) } }

.note.sounding { box-shadow: 0 0 14px 2px var(--tint); filter: brightness(1.25) }
.note.aimed { box-shadow: 0 -1px #fff, 0 1px #fff; filter: brightness(1.15) }

/* Forced colors take away backgrounds, so what they showed is drawn in the person's own two colors. */
@media (forced-colors: active) {
  .roll::after, .pulse, .note.belongs { forced-color-adjust: none }
  .roll { --faint: color-mix(in srgb, CanvasText 35%, Canvas) }
  .roll::after { background: linear-gradient(0deg, var(--faint) 1px, transparent 0) 0 0 / 100% var(--row-height) }
  .pulse { background: var(--faint) }
  .bar-line { z-index: 1; background: CanvasText }
  .note.belongs { border-color: Canvas; background: CanvasText; color: Canvas }
}
