.notebook { display: grid; grid-template-columns: minmax(0, 1fr) 23rem; gap: 1.25rem; align-items: start }

.notebook header label { font-size: 0.875rem }

@media (width < 66rem) {
  .notebook { grid-template-columns: minmax(0, 1fr) }
}
