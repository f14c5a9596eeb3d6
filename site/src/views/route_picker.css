.stack { --gap: .5rem; }
.others { opacity: .22; }
.stop { cursor: pointer; outline: none; }
.target { fill: var(--primary); fill-opacity: 0; transition: fill-opacity .15s; }
.stop:hover .target { fill-opacity: .15; }
.stop:focus-visible .target { stroke: var(--ring); stroke-width: 2.5; }

p, .stops { min-height: 2.25rem; margin: 0; }
.stops { display: flex; flex-wrap: wrap; gap: .35rem; }
.stops :global(li) { gap: 0; padding: 0 .6rem 0 .1rem; border: 1px solid var(--rule); border-radius: 1rem; font-size: .8rem; }
