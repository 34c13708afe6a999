.transport { column-gap: 16px }

.play { width: 104px; min-height: 40px; border-radius: 20px; font-size: 15px }
.play :global(svg) { fill: currentColor }

input[type="range"] { width: 90px }
.tempo { width: 4.2em; font-variant-numeric: tabular-nums }
