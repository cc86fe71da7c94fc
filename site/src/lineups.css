.lineup { display: grid; gap: 0.4rem; margin: 0.25rem 0 }
figcaption { display: flex; flex-wrap: wrap; justify-content: space-between; gap: 0 0.5rem; color: var(--foreground); font-size: 0.85rem }

ol {
  --swatch-size: 100%;
  display: grid;
  grid-template-columns: repeat(10, minmax(0, 1fr));
  gap: 3px;
  margin: 0;
  padding: 0;
  list-style: none;
}
