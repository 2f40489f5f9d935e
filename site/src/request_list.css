.requests > li { flex-wrap: wrap; justify-content: end }
.requests > li > div { flex: 1 1 24rem; min-width: 0 }
.requests > li > div > * { white-space: normal; overflow-wrap: anywhere }
.requests strong { min-width: 5.5rem; text-align: end }
