.summary { display: grid; flex: 1 1 14rem; gap: 0.3rem; min-width: 0; overflow-wrap: anywhere }
h2, p { margin: 0 }
h2 { font: 700 1.3rem / 1.25 var(--font-heading) }
h2 a { color: var(--foreground); text-decoration: none }
h2 a:hover { color: var(--primary-text); text-decoration: underline }

.excerpt {
  display: -webkit-box;
  overflow: hidden;
  color: var(--muted-foreground);
  -webkit-box-orient: vertical;
  -webkit-line-clamp: 2;
}

.facts {
  display: flex;
  flex-wrap: wrap;
  align-items: center;
  gap: 0.2rem 1rem;
  color: var(--muted-foreground);
  font-size: 0.85rem;
}

.tied { flex-basis: 100%; max-width: none; font-size: 0.85rem }
.endorse { flex: none; min-width: 7.5rem; border-radius: 2rem }
.endorse[aria-pressed=true] { border-color: var(--primary); background: var(--primary); color: var(--primary-foreground) }
.endorse[aria-pressed=true] :global(svg) { color: inherit }
