.steps {
  display: grid;
  grid-template-columns: repeat(auto-fit, minmax(14rem, 1fr));
  gap: 1.5rem 2.5rem;
  margin-bottom: 2.25rem;
  padding: 0;
  list-style: none;
}

.steps li::before { content: counter(list-item); color: var(--primary-text); font: 700 2.25rem var(--font-heading) }
.steps h2 { margin: 0 0 0.3rem; font: 700 1.25rem var(--font-heading) }
.steps p { margin: 0 }
p { max-width: 44rem; color: var(--muted-foreground) }
