/* A finger on the board doesn't scroll, so the board never fills the screen. */
#board {
  display: block;
  width: min(100%, (100svh - 3rem) * 0.952);
  margin-inline: auto;
  touch-action: none;
  user-select: none;
  outline: none;
}

#board.dragging, #board.dragging :global(*) { cursor: grabbing }
.stage { position: relative }

.notice p {
  position: absolute;
  inset: 0.3rem 0 auto;
  width: fit-content;
  max-width: 94%;
  margin: 0 auto;
  padding: 0.4rem 1.1rem;
  border-radius: 1.2rem;
  background: var(--loose);
  box-shadow: 0 3px 10px #0006;
  color: white;
  font-weight: 600;
  text-align: center;
  pointer-events: none;
}

.parcel { animation: arrive 0.4s ease-out }
.stage.leaving { translate: -4rem 0; opacity: 0; transition: 0.35s ease-in; pointer-events: none }

@keyframes arrive { from { translate: 4rem 0; opacity: 0 } }

.coaching { fill: #fff8e6; font: italic 700 23px var(--font-heading); text-anchor: middle }
