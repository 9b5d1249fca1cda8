.terms { max-width: 30rem }
label { display: flex; flex-direction: row; align-items: center; justify-content: space-between; gap: 0.75rem }
.input { flex: none; width: 7.5rem; margin: 0 }
input { min-width: 0; text-align: end }
