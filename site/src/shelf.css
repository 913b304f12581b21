nav { grid-area: shelf; display: grid; grid-template-columns: repeat(6, minmax(0, 1fr)); gap: 0.3rem; align-content: start }

.niche { display: grid; justify-content: stretch; justify-items: center; gap: 0.1rem; padding: 0.35rem; border-radius: 10px; font-size: 0.9rem }
.niche svg { width: 100%; height: auto; max-height: max(2.5rem, 100dvh / 6 - 3.6rem) }
.niche:enabled:hover { background: #ffffff14 }
.niche[aria-current=true] { background: #ffffff1f; box-shadow: inset 0 0 0 1.5px #ffffff55 }
.niche:disabled svg { filter: brightness(0); opacity: 0.7 }

.foot { grid-column: 1 / -1; display: flex; flex-wrap: wrap; align-items: center; justify-content: center; gap: 0.3rem }
.takings { margin: 0 0.4rem; color: #b4cdd0; font-size: 0.85rem; text-align: center }
.takings strong { color: var(--chalk); font: 700 1.3rem/1.1 var(--font-heading) }

@media (min-width: 56rem) {
  nav { grid-template-columns: 5.75rem }
  .takings { width: 100% }
  .takings strong { display: block }
}
