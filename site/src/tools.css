.tools { display: flex; flex-wrap: wrap; justify-content: center; gap: 0.3rem min(3vw, 1.5rem); margin-top: 0.4rem }
.tools div { display: flex; gap: 3px }
