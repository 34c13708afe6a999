@import "stet/look";
@import "./src/strays/field_lists.css";

@palette { color: #8f86d9 }

:root {
  --font-heading: "Iowan Old Style", "Palatino Linotype", Palatino, Georgia, serif;
  --panel: #191823;
  --well: #111019;
  --line: #ffffff14;
  --ink: #17131c;
}

/* Each version has a color, and the whole page takes on the color of the one that's chosen. */
.tint-plain { --tint: #f4bf62 }
.tint-wistful { --tint: #94b4ff }
.tint-adventurous { --tint: #ff8fa9 }

body { background: #0e0d14 }

.page {
  display: grid;
  grid-template-columns: minmax(0, 1fr);
  align-content: start;
  gap: 12px;
  min-height: 100dvh;
  padding: 14px max(16px, 50vw - 860px) 12px;
  background: radial-gradient(70rem 22rem at 15% 0, color-mix(in srgb, var(--tint) 13%, transparent), transparent);
}

.masthead {
  display: flex;
  flex-wrap: wrap;
  align-items: center;
  justify-content: space-between;
  gap: 8px 24px;

  h1 { margin: 0; font-size: 1.75rem; font-weight: 500; line-height: 1.2 }
  h1 em { color: var(--tint); transition: color 0.4s }
  .row { --gap: 2px }
}

.panel {
  min-width: 0;
  border: 1px solid var(--line);
  border-radius: 12px;
  background: var(--panel);
}

.score { --gutter: 38px; margin: 6px 12px 10px; overflow-x: auto; scrollbar-width: thin }

/* Chord names wouldn't fit under narrower bars, so a long score scrolls. A finger needs more room. */
.sheet { --smallest-cell: 13px; min-width: calc(var(--gutter) + var(--bars) * 8 * var(--smallest-cell)) }
@media (pointer: coarse) {
  .sheet { --smallest-cell: 18px }
}

.toolbar { display: flex; flex-wrap: wrap; align-items: center; gap: 8px 20px }

.control {
  display: flex;
  align-items: center;
  gap: 8px;
  color: var(--muted-foreground);
  font-size: 13px;
  font-weight: 400;
  white-space: nowrap;

  select { width: auto }
  select, output { color: var(--foreground); font-variant-numeric: tabular-nums }
}

button.tinted { border-color: transparent; background: var(--tint); color: var(--ink); font-weight: 700 }
button.tinted:hover { filter: brightness(1.08) }

.workspace { display: grid; grid-template-columns: minmax(0, 1fr); gap: 12px }

@media (min-width: 960px) {
  .workspace { grid-template-columns: minmax(0, 1fr) 330px }

  /* The inspector is as tall as the score, and its list scrolls. */
  .workspace > aside { contain: size }
}

/* A question may quote a name that has no spaces. */
dialog.confirm { overflow-wrap: anywhere }

/* On a phone the controls shrink, so that the tune is on the first screen. */
@media (max-width: 600px) {
  .page { gap: 8px; padding: 8px }
  .masthead, .toolbar { gap: 6px 8px }
  .masthead h1 { font-size: 1.5rem }

  :is(.masthead, .toolbar) {
    button, select { height: 36px; min-height: 0; padding-block: 0; font-size: 14px }
    button.icon { width: 36px; min-width: 0 }
  }
}
