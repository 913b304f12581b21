.help { width: min(38rem, 94vw); background: var(--paper); color: var(--ink) }
h2 { outline: none; color: var(--cobalt); font: italic 700 1.6rem var(--font-heading) }
ul { display: grid; gap: 0.6rem; padding: 0; list-style: none }
.primary { width: 100% }
