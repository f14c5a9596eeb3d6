.page { max-width: 56rem; margin-inline: auto; }
header { align-items: center; }
.link { margin-inline-end: .5rem; text-decoration: underline; }
