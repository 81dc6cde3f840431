.parts { display: flex; flex-wrap: wrap; gap: 0 1rem }
small { white-space: nowrap }
.focus { display: block; font-weight: 600 }
