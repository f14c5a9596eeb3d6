.flocks { display: grid; grid-template-columns: minmax(0, 1fr) 23rem; gap: 1.25rem; align-items: start; }
.stack { --gap: .75rem; }

@media (max-width: 68rem) {
  .flocks { grid-template-columns: minmax(0, 1fr); }
}
