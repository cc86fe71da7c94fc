.sheet > li { position: relative; padding-inline-start: 4.25rem }

.place-number {
  position: absolute;
  inset-block-start: 1rem;
  inset-inline-start: 0;
  width: 4.25rem;
  color: var(--primary-text);
  font: 700 2rem / 1 var(--font-heading);
  text-align: center;
}

.mark { display: flex; flex-basis: 100%; gap: 0.4rem; margin: 0; font-size: 0.85rem }
.mark :global(svg) { flex: none; margin-top: 0.15rem }

.empty { padding-block: 4rem }
