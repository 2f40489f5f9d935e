.requests li { flex-wrap: wrap; justify-content: end }
.requests li > div { flex: 1 1 14rem; min-width: 0; overflow-wrap: anywhere }
.requests strong { min-width: 5rem; text-align: end }
