.party-name { overflow-wrap: anywhere; }

.party-name::before {
  content: "";
  display: inline-block;
  margin-inline-end: .45em;
  border: .32em solid var(--party);
  border-radius: 50%;
}
