.parts { display: grid; grid-template-columns: minmax(0, 1fr); gap: 1.75rem }
.eyebrow { margin-bottom: 0.6rem }
.groups { display: grid; grid-template-columns: repeat(auto-fill, minmax(16rem, 1fr)); gap: 0.9rem }
.group { display: flex; flex-direction: column; gap: 0.7rem }
.together .group { border-top: 4px solid var(--gold) }
.heading { display: grid; justify-items: start; gap: 0.4rem }
.group h3 { margin: 0; font-size: 1.25rem; overflow-wrap: anywhere }
.group ul { display: grid; gap: 0.45rem; margin: 0 0 0.25rem; padding: 0; list-style: none }
.group li { display: flex; margin: 0 }
.waiting { filter: grayscale(1); font-style: italic }
.group button { margin-top: auto; align-self: start }
