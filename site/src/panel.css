.stage { display: grid; gap: 0.8rem; align-content: space-between; min-height: 11.5rem }

.actions { display: flex; gap: 0.5rem }
.actions button { flex: 1; height: 2.9rem; font-size: 1.05rem }
