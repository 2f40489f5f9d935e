.band-row { display: flex; flex-wrap: wrap; align-items: center; gap: .5rem }
.band-row input { width: 4.5rem; text-align: end }
