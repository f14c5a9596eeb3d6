.suggestion { display: grid; grid-template-columns: 16rem minmax(0, 1fr); gap: 1.25rem; align-items: center; padding: 1rem; }
.stack, .row { --gap: .6rem; }
.reports { display: grid; grid-template-columns: repeat(2, minmax(0, 1fr)); gap: 1rem; }
h3 { margin: .15rem 0 0; }

@media (max-width: 44rem) {
  .suggestion { grid-template-columns: minmax(0, 1fr); }
  button { flex: 1 1 auto; }
}
