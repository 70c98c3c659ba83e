.lens select { width: auto; max-width: 100% }
.replay { flex: 1 1 18rem; flex-wrap: nowrap; white-space: nowrap }
.replay input { flex: 1; min-width: 4rem }
