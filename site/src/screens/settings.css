.settings { display: grid; grid-template-columns: repeat(auto-fit, minmax(19rem, 1fr)); gap: 1rem }
.panel { display: flex; flex-direction: column; gap: 0.6rem }
.panel :is(h2, p) { margin: 0 }
h2 { font-size: 1.35rem }
.row { margin-top: auto; padding-top: 0.4rem }
