.move-switch { display: flex; flex-wrap: wrap; align-items: center; gap: 0.3rem 1rem }
label, p { margin: 0 }
