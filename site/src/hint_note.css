/* It's stuck over the slip's heading, so that nothing moves as it comes and goes. */
#hint-note { grid-area: slip; align-self: start; z-index: 1; outline: none }

.showing {
  display: flex;
  align-items: center;
  gap: 0.6rem;
  min-height: 6.3rem;
  padding: 0.4rem 0.9rem;
  border-radius: 4px;
  background: var(--note);
  box-shadow: 0 2px 6px #0005;
  color: var(--ink);
}

p { flex: 1; margin: 0; line-height: 1.3 }
button { min-height: 2.75rem }
