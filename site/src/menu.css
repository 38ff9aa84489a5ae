.menu { display: flex; margin-inline-start: auto; }
.leaflet { width: 52rem; max-width: calc(100vw - 1rem); }
header { display: flex; align-items: center; justify-content: space-between; }
