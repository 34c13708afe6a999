.symbol { font-family: var(--font-heading); font-weight: 700; white-space: nowrap }
.suffix { font-size: 0.74em }

.chips { display: flex; gap: 2px; color: var(--muted-foreground) }
.tone {
  min-width: 20px;
  border: 1px solid #e9e5f288;
  border-radius: 4px;
  color: #fff;
  font-size: 11px;
  font-weight: 700;
  line-height: 15px;
  text-align: center;
}
.tone.belongs { border-color: var(--tint); background: var(--tint); color: var(--ink) }
@media (forced-colors: active) {
  .tone.belongs { forced-color-adjust: none; border-color: CanvasText; background: CanvasText; color: Canvas }
}
