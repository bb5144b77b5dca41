.states { display: grid; justify-items: start; gap: 6px }
.state { display: flex; align-items: center; gap: 8px; width: 100% }
.state input { flex: 1; min-width: 0 }
.delete { margin-right: auto }
