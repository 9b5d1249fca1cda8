label { display: grid; grid-template-columns: 1fr 8rem; align-items: center; gap: 0.75rem }
input { min-width: 0; text-align: end }
