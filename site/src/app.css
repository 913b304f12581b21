main {
  display: grid;
  grid-template-areas: "header" "bench" "slip" "shelf";
  grid-template-columns: minmax(0, 40rem);
  justify-content: center;
  gap: 0.6rem 1.5rem;
  padding: 0.6rem;
  overflow-x: clip;
  background: none;
}

header { grid-area: header; display: flex; align-items: center; gap: 3px; color: var(--chalk) }
h1 { flex: 1; margin: 0; color: inherit; font: italic 700 1.6rem/1.2 var(--font-heading) }
.bench { grid-area: bench }

/* On a wide screen the board is as large as the window's height allows. */
@media (min-width: 56rem) {
  main {
    grid-template-areas: "shelf bench header" "shelf bench slip";
    grid-template-columns: auto minmax(0, max(26rem, (100dvh - 5.25rem) * 0.952)) 21.5rem;
    grid-template-rows: auto 1fr;
    padding: 0.75rem 1rem;
  }
}
