.status-or-stops { display: inline-flex; flex-wrap: wrap; gap: 0.25rem }
.price-today { display: block }
