.day-editor { width: 34rem }
.times { display: grid; grid-template-columns: 1fr 1fr; gap: 1rem }
.preview { display: grid; align-content: start; gap: .5rem; min-height: 4.25rem }
.price small { display: block }
