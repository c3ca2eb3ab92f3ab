.toolbar { display: flex; align-items: center; gap: 0.15rem; }
.segmented { margin-inline-end: 0.4rem; }

@media (max-width: 46rem) {
  .toolbar { width: 100%; }
  .segmented { margin-inline-end: auto; }
}
