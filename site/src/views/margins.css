.margins { display: grid; gap: .3rem; }
.margins > h2 { margin-bottom: .1rem; }
.margins > :global(.slider) { grid-template-columns: 8.9rem 1fr 3.3rem; align-items: center; font-size: .8rem; }
.margins > :global(.slider input) { grid-area: 1 / 2; }
