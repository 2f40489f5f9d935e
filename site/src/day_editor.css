.day-editor { width: 34rem }
.preview { display: grid; align-content: start; gap: .5rem; min-height: 4.25rem }
