.sliders { display: grid; grid-template-columns: repeat(auto-fit, minmax(10rem, 1fr)); gap: 0.5rem 1rem }

label { grid-template-columns: 1fr auto; gap: 0; font-weight: 400 }
b { color: var(--costume) }
.dial, .marks { grid-column: 1 / -1 }
p { grid-column: 1 / -1; margin: 0; font-size: 0.78rem; line-height: 1.3 }

/* Each mark is under the middle of the thumb, when that's at the mark's setting. */
.marks { display: flex; justify-content: space-between; height: 9px; margin: -2px calc(var(--thumb) / 2 - 2px) 0 }
i { flex: 0 1 4px; height: 4px; background: var(--costume); opacity: 0.6 }
i.both { height: 9px; opacity: 1 }
.both { --costume: var(--gold) }
.neither { --costume: transparent }
