.filters { display: grid; grid-template-columns: 1fr 1fr; gap: 0.75rem }
.filters > * { width: 100%; min-width: 0 }
.filters input { grid-column: span 2 }
#result-count { outline: 0; scroll-margin-top: 12rem }

@media (min-width: 48rem) {
  .filters { grid-template-columns: 1fr 1fr 13rem 13rem }
}
