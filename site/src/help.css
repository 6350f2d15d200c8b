.help { width: min(44rem, 100vw - 1rem); background: var(--panel) }
h2 { margin: 0; font-size: 1.6rem; outline: none }
h3 { margin: 0.8rem 0 0.3rem; font-size: 1.1rem }
ol { margin: 0.5rem 0; padding-inline-start: 1.3rem }
li, p { margin: 0.35rem 0 }
.help :global(.shortcuts) { display: block; columns: 2; column-gap: 2rem }
button { width: 100%; margin-top: 0.8rem }
