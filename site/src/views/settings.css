label { display: flex; align-items: center; justify-content: space-between; gap: 1rem; font-weight: 400 }
input { width: 6.5rem; text-align: right }
