aside {
  grid-area: slip;
  align-self: start;
  display: grid;
  gap: 0.9rem;
  padding: 1.4rem 1.2rem 1.2rem;
  border-radius: 4px;
  background:
    repeating-linear-gradient(-45deg, var(--loose) 0 12px, #0000 0 20px, var(--cobalt) 0 32px, #0000 0 40px)
      0 0 / 100% 7px no-repeat,
    var(--paper);
  box-shadow: 0 8px 24px #0006;
  color: var(--ink);
}

h3 {
  display: flex;
  justify-content: space-between;
  margin: 0 0 0.4rem;
  font: 700 0.8rem var(--font-label);
  letter-spacing: 0.06em;
  text-transform: uppercase;
}

h3 span { color: var(--faded-ink); font-weight: 400; letter-spacing: 0; text-transform: none }
p { margin: 0 }

/* It has room for its longest message, so that nothing below it moves during a drag. */
.verdict { align-content: center; min-height: 5.6rem; padding: 0.4rem 0.9rem; border-radius: 6px; background: #f8e0d5 }
.verdict strong { color: var(--loose); font: italic 700 1.45rem var(--font-heading) }
.verdict p { line-height: 1.3 }
.verdict.held { background: #d9eedc }
.verdict.held strong { color: var(--held) }

@media (width < 24rem) { .verdict { min-height: 6.2rem } }

.jolts { display: grid; grid-template-columns: repeat(6, 1fr); gap: 0.45rem }

.jolt {
  position: relative;
  isolation: isolate;
  display: grid;
  place-content: center;
  height: 2.75rem;
  overflow: hidden;
  border: 1px solid #d9998a;
  border-radius: 6px;
  background: white;
  color: var(--loose);
  font-size: 1.2rem;
}

.jolt[aria-pressed=true] { border-color: var(--loose); box-shadow: 0 0 0 2px var(--loose) }
.jolt:disabled { border-color: var(--held); background: var(--held); color: white; opacity: 1 }
.level { position: absolute; inset: auto 0 0; z-index: -1; min-height: 2px; background: #f7c3b2 }

h2 { margin: 0; color: var(--cobalt); font: 700 1.9rem/1.15 var(--font-heading) }
.order { color: var(--faded-ink); font: 0.8rem var(--font-label) }
.remark { color: var(--faded-ink); font: italic 1rem/1.3 var(--font-heading) }

.gauge { position: relative; height: 0.8rem; border-radius: 1rem; background: #e7dec8 }
.filled { height: 100%; border-radius: inherit; background: var(--gilt); transition: width 0.15s }
.firm .filled { background: var(--held) }
.goal { position: absolute; inset-block: -4px; width: 2px; background: var(--ink) }

dl { display: grid; grid-template-columns: 1fr; gap: 0.3rem; margin: 0; font: 0.9rem var(--font-label) }
dt, dd { margin: 0; color: inherit; font: inherit }
.charge { display: flex; justify-content: space-between }
.charge:last-child { padding-top: 0.4rem; border-top: 1px dashed var(--faded-ink); font-weight: 700 }

.goals { display: grid; grid-template-columns: repeat(3, 1fr); margin: 0; padding: 0; list-style: none }
.goals li { display: grid; margin: 0; color: var(--faded-ink); font: 0.8rem var(--font-label); text-align: center }
.star { color: #978b74; font: 1.9rem/1.2 var(--font-sans); transition: color 0.2s, scale 0.3s }
.goals .met { color: var(--ink) }
.met .star { color: var(--gilt); scale: 1.2 }

.ship { min-height: 3rem; font-size: 1.1rem }

/* Forced colors paint over every background, unless it's in one of the system's own colors. */
@media (forced-colors: active) {
  .level, .filled, .firm .filled { background: Highlight }
  .gauge { border: 2px solid CanvasText }
  .goal { inset-block: -6px; background: CanvasText }
  .met .star { color: Highlight }

  /* An arrow has its own backing, so that it shows over the level. */
  .jolt:enabled :global(svg) { border-radius: 50%; outline: 2px solid ButtonFace; background: ButtonFace }
  .jolt[aria-pressed=true] { border-color: ButtonText; background: ButtonFace; box-shadow: 0 0 0 3px ButtonText; color: ButtonText }
}
