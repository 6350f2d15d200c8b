.gardens { margin: 0 0 0.7rem; border-color: var(--rule) }
.title { font: 600 1.02rem var(--font-heading); white-space: nowrap }
.progress { display: inline-flex; color: var(--muted-foreground); font-size: 0.75rem }
.done { color: var(--primary-text) }
.star { color: #b98600 }
.star :global(svg) { fill: #ffd23a }
