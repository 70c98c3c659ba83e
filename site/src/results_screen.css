.set-aside { display: grid; gap: 0.25rem }
.set-aside ul { display: flex; flex-wrap: wrap; gap: 0 2rem; margin: 0; font-weight: 600; overflow-wrap: anywhere }
.set-aside :is(p, li) { margin: 0 }
