.editor { width: 46rem; max-width: calc(100vw - 2rem) }
