.party-dialog { width: 58rem; max-width: calc(100vw - 1.5rem); }
form { max-width: none; }
.halves { display: grid; grid-template-columns: 17rem minmax(0, 1fr); gap: 1.25rem; align-items: start; }
.times { display: grid; grid-template-columns: 1fr 1fr; gap: .75rem; }

@media (max-width: 48rem) {
  .halves { grid-template-columns: minmax(0, 1fr); }
}
