p { margin: 0 }
.sample { font-size: 0.85rem }
