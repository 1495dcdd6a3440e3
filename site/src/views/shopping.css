.totals { display: flex; flex-wrap: wrap; justify-content: space-between; gap: 0.3rem 1.5rem; }
b { font-weight: 600; }
