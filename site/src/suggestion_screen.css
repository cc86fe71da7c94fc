article { display: grid; grid-template-columns: minmax(0, 1fr); gap: 1rem }
article > * { margin: 0 }
.details { max-width: 40rem; font-size: 1.125rem; line-height: 1.6 }
.details, .reply p { overflow-wrap: anywhere; white-space: pre-line }
.replies-heading { margin-top: 1rem; padding-top: 1.5rem; border-top: 1px solid var(--border) }
.reply { --gap: 0.6rem }
article :global(.endorse) { justify-self: start }
