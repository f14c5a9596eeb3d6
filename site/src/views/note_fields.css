.particulars { display: grid; grid-template-columns: 5.5rem 8rem minmax(0, 1fr); gap: .75rem; }

@media (max-width: 30rem) {
  .particulars { grid-template-columns: repeat(2, minmax(0, 1fr)); }
  .place { grid-column: 1 / -1; }
}
