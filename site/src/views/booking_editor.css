.booking-list {
  display: flex;
  flex-wrap: wrap;
  gap: 0.3rem;
  margin: 0;
  padding: 0;
  list-style: none;
  outline: none;
}

.booking-list:has(li) { padding-block: 0.3rem 0.4rem; }
li { min-width: 0; margin: 0; }
li button { height: auto; font-size: 0.75rem; text-align: start; white-space: normal; }
bdi, .refusal { overflow-wrap: anywhere; }

.editor { display: grid; gap: 0.7rem; font-size: 0.88rem; }
h2 { margin: 0; }
.times { display: grid; grid-template-columns: 1fr 1fr; gap: 0.7rem; }
.refusal { min-height: 1.4rem; }
footer { flex-wrap: wrap; }
.remove { margin-right: auto; }

@media print {
  .booking-list { display: none; }
}
