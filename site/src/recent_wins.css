ol { display: grid; gap: 0.75rem; margin: 0; padding: 0; list-style: none }
li { display: grid; gap: 0.2rem; overflow-wrap: anywhere }
a { color: var(--foreground); font-weight: 500; text-decoration: none }
a:hover { text-decoration: underline }
