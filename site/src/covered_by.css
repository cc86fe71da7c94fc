.cover { --gap: 0.6rem; margin: 0; overflow-wrap: anywhere }
h2, p { margin: 0 }
h2 { font: 700 1.3rem / 1.25 var(--font-heading) }
.details { white-space: pre-line }
