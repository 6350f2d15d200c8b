.primary { min-height: 3rem; font-size: 1.1rem }
.now-showing { margin: 0; font: italic 1rem / 2rem var(--font-heading); text-align: center }
