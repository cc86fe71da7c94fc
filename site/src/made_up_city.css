h2 { font: 700 1.4rem var(--font-heading) }
.columns { column-gap: 3rem }
input { width: 100% }
.key { width: 0.9rem }

.square {
  display: grid;
  place-items: center;
  aspect-ratio: 1;
  border-radius: 4px;
  background: var(--tint);
  color: white;
  font-weight: 600;
  transition: background 0.2s;
}
