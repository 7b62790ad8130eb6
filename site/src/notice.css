.alert { display: flex; align-items: center; justify-content: space-between; gap: 0.8rem; margin: 0; padding: 0.4rem 1rem; border-radius: 0; }
.pinned { position: sticky; z-index: 1; top: 0; }
p { margin: 0; }
button { flex: none; }
