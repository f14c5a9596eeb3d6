.masthead {
  display: flex;
  flex-wrap: wrap;
  gap: 1rem 2rem;
  align-items: end;
  justify-content: space-between;
  padding: 1.5rem max(1rem, (100% - var(--page-width)) / 2);
  background: url(/skein.svg) 47% 50% / auto 90% no-repeat var(--forest);
  color: var(--cream);
}

h1 { font-size: clamp(1.6rem, 4vw, 2.2rem); line-height: 1.1; }
hgroup p, dt { color: inherit; opacity: .8; font-size: .7rem; letter-spacing: .08em; text-transform: uppercase; }

.totals { display: flex; flex-wrap: wrap; gap: .5rem clamp(1rem, 3vw, 2.25rem); margin: 0; }
dd { margin: 0; font: 600 clamp(1.15rem, 3vw, 1.75rem) / 1.25 var(--font-heading); font-variant-numeric: lining-nums; }

@media (max-width: 66rem) {
  .masthead { background-position: right .5rem top .4rem; background-size: auto 2.6rem; }
}

@media (max-width: 30rem) {
  .totals { column-gap: .75rem; justify-content: space-between; width: 100%; }
  dt { font-size: .65rem; letter-spacing: .02em; }
}
