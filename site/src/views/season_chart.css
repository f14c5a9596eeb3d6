.seasons { margin: 0; color: var(--muted-foreground); font-size: .75rem; }
figcaption { margin: 0; font-size: inherit; }
.plot, dl { display: grid; grid-template-columns: repeat(4, 1fr); gap: .5rem; }
.plot { position: relative; align-items: end; height: 2.5rem; margin-top: .4rem; }

.column { min-height: 2px; border-radius: 4px 4px 0 0; background: var(--rule); transition: height .25s; }
.column.now { background: var(--primary); }
.level { position: absolute; inset-inline: 0; border-top: 1.5px dashed var(--amber); transition: bottom .25s; }
.level span { position: absolute; right: 0; bottom: 3px; color: var(--amber); font-weight: 600; }

dl { margin: .2rem 0 0; text-align: center; }
dl div { display: flex; flex-wrap: wrap; gap: 0 .3rem; justify-content: center; }
dt, dd { margin: 0; color: inherit; font: inherit; }
dl .now { color: var(--foreground); font-weight: 600; }
