.clash { width: 46rem; overflow-wrap: anywhere }
.sides { display: grid; grid-template-columns: repeat(auto-fit, minmax(min(16rem, 100%), 1fr)); gap: 0.75rem; margin-block: 1rem }
.quotes { flex: 1; align-content: start; list-style: none }
.quotes li { margin: 0 }
