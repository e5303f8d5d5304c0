form { display: flex; flex-flow: row wrap; align-items: center; gap: 0.5rem; margin: 0 0 0.5rem }
label { flex: 1; font-weight: 400 }
select { width: auto }
button { align-self: center }
