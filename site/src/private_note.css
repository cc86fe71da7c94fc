.private-note {
  border-color: color-mix(in srgb, var(--primary) 30%, var(--card));
  background: color-mix(in srgb, var(--primary) 7%, var(--card));
}

button { background: var(--card) }
h3 { margin: 0.5rem 0 0; font: 700 1.05rem / 1.25 var(--font-heading) }
ol, ul { display: grid; gap: 0.75rem; margin: 0; padding: 0; list-style: none }
li { display: flex; align-items: center; gap: 0.75rem; overflow-wrap: anywhere }
li :global(svg) { flex: none; width: 2rem; color: var(--primary-text) }
li a { color: var(--foreground); font-weight: 500; text-decoration: none }
li a:hover { text-decoration: underline }
small { display: block; color: var(--muted-foreground) }

b {
  display: grid;
  flex: none;
  place-items: center;
  width: 2rem;
  height: 2rem;
  border-radius: 50%;
  background: var(--primary);
  color: var(--primary-foreground);
}
