.cookoffs { display: grid; grid-template-columns: repeat(auto-fill, minmax(min(100%, 22rem), 1fr)); gap: 1rem }
.cookoffs h2 { font-size: 1.35rem }
