
2748198227 2488 9 2 1837
