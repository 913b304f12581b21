.label {
  position: absolute;
  top: 44%;
  left: 50%;
  display: grid;
  gap: 0.4em;
  width: min(22rem, 76%);
  padding: 1em;
  border-radius: 6px;
  background: white;
  box-shadow: 0 2px 6px #0005;
  color: var(--ink);
  font-size: clamp(0.82rem, 3.2vmin, 1rem);
  text-align: center;
  translate: -50% -50%;
  rotate: -2deg;
  animation: stick 0.25s 0.95s backwards ease-in;
}

@keyframes stick { from { opacity: 0; scale: 1.5; pointer-events: none } }

h2 { margin: 0.2em 0 0; color: var(--cobalt); font: italic 700 1.5em/1.15 var(--font-heading) }
p { margin: 0; line-height: 1.35 }

.priority {
  display: flex;
  justify-content: space-between;
  padding: 0.3em 0.7em;
  background: var(--loose);
  color: white;
  font: 700 0.85em var(--font-label);
  letter-spacing: 0.1em;
  text-transform: uppercase;
}

.barcode {
  height: 1.6em;
  margin: 0.3em 0;
  background:
    repeating-linear-gradient(90deg, var(--ink) 0 2px, #0000 0 7px),
    repeating-linear-gradient(90deg, var(--ink) 0 3px, #0000 0 17px),
    repeating-linear-gradient(90deg, var(--ink) 0 1px, #0000 0 11px);
}

footer { display: grid; grid-template-columns: 1fr 1fr; gap: 0.5rem }
.stars { color: #b4cdd0; line-height: 1 }
.label .stars { color: #8d9699; font-size: 2.8em }
.earned { color: var(--gilt) }

@media (forced-colors: active) {
  .stars, .label .stars { color: CanvasText }
  .earned { color: Highlight }
}
