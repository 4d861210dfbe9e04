.finale { flex: 1; display: flex; flex-direction: column; gap: 0.75rem }
