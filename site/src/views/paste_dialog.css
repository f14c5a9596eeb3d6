textarea { min-height: 7rem; max-height: 14rem; }
.reading { max-height: 12rem; margin: 0; padding: 0; overflow-y: auto; overflow-wrap: anywhere; list-style: none; }
