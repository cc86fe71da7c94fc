.verdict { font: 1.25rem / 1.4 var(--font-heading); overflow-wrap: anywhere }
.winner { background: color-mix(in srgb, var(--primary) 7%, transparent) }

.name { flex: 1 1 16rem; min-width: 0 }
h2 { margin: 0 0 0.2rem; font: 700 1.15rem / 1.25 var(--font-heading); overflow-wrap: anywhere }
h2 a { color: var(--foreground); text-decoration: none }
h2 a:hover { text-decoration: underline }

.measure { flex: 5 1 11rem }
.bars { position: relative; height: 1.1rem; margin-bottom: 0.4rem }
.bars > div { position: absolute; height: 100%; border-radius: 4px; transition: width 0.3s }
.total { background: repeating-linear-gradient(135deg, var(--border) 0 4px, transparent 4px 7px); box-shadow: inset 0 0 0 1px var(--border) }
.left { background: var(--muted-foreground) }
.winner .left { background: var(--primary) }

.result { min-width: 5.5rem; font: 700 1.5rem var(--font-heading); text-align: end }
.winner .result { color: var(--primary-text) }

@media (min-width: 60rem) {
  .result { min-width: 10rem }
}

/* All ten tabs have to fit on a phone. */
main :global([role=tablist]) { justify-content: space-between; gap: 0 }
.tab-label { min-width: 1.9rem; text-align: center }
