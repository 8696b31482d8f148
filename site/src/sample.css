.sample { display: flex; flex: 1; align-items: center; gap: .6rem; min-width: 0 }
.about { display: grid; flex: 1; min-width: 0 }
p { display: flex; flex-wrap: wrap; align-items: center; gap: 0 .6rem; margin: 0 }

/* This looks like a line to write on. */
input { width: 100%; min-height: 0; height: 1.9rem; padding: 0; border: 0; border-bottom: 1px dashed var(--border); border-radius: 0; background: none; box-shadow: none; font-style: italic }
