p { display: flex; justify-content: space-between; max-width: none; margin: 0 0 .4rem }
.slips { display: flex; gap: 3px }
.slips span { flex: 1; height: 8px; border-radius: 4px; background: var(--border); transition: background .3s }
.slips .filled { background: var(--table-color) }
