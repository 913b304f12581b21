/* It's stuck over the slip's heading, so that nothing moves as it comes and goes. */
#hint-note { grid-area: slip; align-self: start; z-index: 1; outline: none }
.showing + :global(aside hgroup) { opacity: 0 }

.showing {
  display: flex;
  flex-wrap: wrap;
  align-items: center;
  gap: 0.6rem;
  min-height: 6.3rem;
  padding: 0.5rem 0.8rem;
  border-radius: 4px;
  background: var(--note);
  box-shadow: 0 2px 6px #0005;
  color: var(--ink);
}

p { flex: 1 8rem; margin: 0; line-height: 1.3 }
button { min-height: 2.75rem }

/* On a phone that's held sideways the slip is out of sight, but there's room beside the board. */
@media (width < 56rem) and (min-aspect-ratio: 3 / 2) {
  #hint-note {
    grid-area: bench;
    align-self: center;
    width: min(14rem, 50vw - (100svh - 3rem) * 0.476 - 0.8rem);
    margin-left: calc(50% + (100svh - 3rem) * 0.476 + 0.3rem);
  }

  .showing + :global(aside hgroup) { opacity: 1 }
}
