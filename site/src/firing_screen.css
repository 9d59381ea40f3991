.load { display: grid; grid-template-columns: repeat(auto-fill, minmax(17rem, 1fr)); gap: 1rem; align-items: start }
.load-piece { display: flex; align-items: center; gap: .6rem; margin-top: .6rem; font-weight: 400; overflow-wrap: anywhere }
.load-piece small { display: block }
h3 a { color: inherit }
