.shared { flex-basis: 100%; min-width: 0; }
.shared:empty { position: absolute; }

input { width: 100%; }
