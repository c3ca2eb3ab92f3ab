.toolbar { display: flex; flex-wrap: wrap; align-items: center; gap: 0.15rem; }
.segmented { margin-inline-end: 0.4rem; }

@media (max-width: 46rem) {
  .toolbar { width: 100%; }
  .segmented { margin-inline-end: auto; }
}

/* This keeps it to one row on the smallest phones. */
@media (max-width: 22rem) {
  .toolbar button { padding-inline: 0.4rem; }
  .toolbar > button { flex-grow: 1; }
}
