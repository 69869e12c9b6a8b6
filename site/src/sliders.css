.sliders { display: grid; grid-template-columns: repeat(auto-fit, minmax(10rem, 1fr)); gap: 0.5rem 1rem }

label { grid-template-columns: 1fr auto; gap: 0; font-weight: 400 }
b { color: var(--costume) }
input { grid-column: 1 / -1 }
