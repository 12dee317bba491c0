label { gap: 0.1rem }
span { display: flex; justify-content: space-between; align-items: baseline; font-weight: 700 }
b { font: 700 1.35rem var(--font-heading) }
input { width: 100% }
