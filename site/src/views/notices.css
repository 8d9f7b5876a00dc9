p { margin: 0 }
.sample { font-size: 0.85rem }
.unreadable { display: grid; gap: 0.5rem }
