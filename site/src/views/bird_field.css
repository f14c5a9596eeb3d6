.field { display: grid; gap: .3rem; }
.option { display: flex; flex: 1; gap: .5rem; align-items: center; }
.option small { margin-inline-start: auto; }
