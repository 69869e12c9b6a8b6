.transport { display: flex; flex-wrap: wrap; align-items: center; gap: 0.5rem 0.75rem }
.time { flex: 1 1 8rem; width: auto }
.together { display: flex; gap: inherit }
#play { min-width: 5.75rem }

@media (width < 40rem) {
  .time { flex-basis: 80%; order: -2 }
  #clock { order: -1 }
  button { flex: 1 1 40% }
}
