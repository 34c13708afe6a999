/* A long name wraps in its own room, so that the controls beside it stay where they are. */
.heading { display: flex; flex: 1 1 10.5em; align-items: center; gap: 2px }
.heading button { flex: none }
h2 { margin: 0; font: italic 500 17px / 1 var(--font-heading); overflow-wrap: anywhere; white-space: pre-wrap }

@media (max-width: 600px) {
  .heading { flex-basis: 100% }
}
