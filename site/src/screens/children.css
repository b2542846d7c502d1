.hours { display: grid; gap: 0.35rem; padding-block: 0.25rem }
.row-link { color: inherit; text-decoration: none }
