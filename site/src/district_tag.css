.district {
  display: inline-flex;
  align-items: center;
  gap: 0.4rem;
  color: var(--foreground);
  overflow-wrap: anywhere;
}

.swatch {
  display: block;
  flex: none;
  width: var(--swatch-size, 0.7rem);
  aspect-ratio: 1;
  border-radius: 3px;
  background: var(--tint);
}
