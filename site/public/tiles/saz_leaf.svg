<svg xmlns="http://www.w3.org/2000/svg" viewBox="0 0 100 100" stroke-linejoin="round" stroke-linecap="round">
<rect width="100" height="100" fill="#fcfaf3"/>
<g transform="rotate(0 50 50)"><path d="M0 0H17Q19 8 12 12Q8 19 0 17Z" fill="#1c3f94"/><path d="M0 0H10Q10 6 7 7Q6 10 0 10Z" fill="#fcfaf3"/><circle r="4" fill="#c63d26"/></g>
<g transform="rotate(90 50 50)"><path d="M0 0H17Q19 8 12 12Q8 19 0 17Z" fill="#1c3f94"/><path d="M0 0H10Q10 6 7 7Q6 10 0 10Z" fill="#fcfaf3"/><circle r="4" fill="#c63d26"/></g>
<g transform="rotate(180 50 50)"><path d="M0 0H17Q19 8 12 12Q8 19 0 17Z" fill="#1c3f94"/><path d="M0 0H10Q10 6 7 7Q6 10 0 10Z" fill="#fcfaf3"/><circle r="4" fill="#c63d26"/></g>
<g transform="rotate(270 50 50)"><path d="M0 0H17Q19 8 12 12Q8 19 0 17Z" fill="#1c3f94"/><path d="M0 0H10Q10 6 7 7Q6 10 0 10Z" fill="#fcfaf3"/><circle r="4" fill="#c63d26"/></g>
<g transform="rotate(0 50 50) matrix(.92 0 0 .92 4 4)"><path d="M50 50C36 42 32 28 38 18C44 8 62 4 80 12L68 14L71 18L60 19L63 24L54 25L57 31L50 32L53 38L48 39Z" fill="#35804f" stroke="#17264d" stroke-width=".8"/><path d="M47 44C37 28 44 12 66 11" fill="none" stroke="#fcfaf3" stroke-width="1.3"/><circle cx="69" cy="24" r="2" fill="#c63d26"/></g>
<g transform="rotate(60 50 50) matrix(.92 0 0 .92 4 4)"><path d="M50 50C36 42 32 28 38 18C44 8 62 4 80 12L68 14L71 18L60 19L63 24L54 25L57 31L50 32L53 38L48 39Z" fill="#27a5ab" stroke="#17264d" stroke-width=".8"/><path d="M47 44C37 28 44 12 66 11" fill="none" stroke="#fcfaf3" stroke-width="1.3"/><circle cx="69" cy="24" r="2" fill="#c63d26"/></g>
<g transform="rotate(120 50 50) matrix(.92 0 0 .92 4 4)"><path d="M50 50C36 42 32 28 38 18C44 8 62 4 80 12L68 14L71 18L60 19L63 24L54 25L57 31L50 32L53 38L48 39Z" fill="#35804f" stroke="#17264d" stroke-width=".8"/><path d="M47 44C37 28 44 12 66 11" fill="none" stroke="#fcfaf3" stroke-width="1.3"/><circle cx="69" cy="24" r="2" fill="#c63d26"/></g>
<g transform="rotate(180 50 50) matrix(.92 0 0 .92 4 4)"><path d="M50 50C36 42 32 28 38 18C44 8 62 4 80 12L68 14L71 18L60 19L63 24L54 25L57 31L50 32L53 38L48 39Z" fill="#27a5ab" stroke="#17264d" stroke-width=".8"/><path d="M47 44C37 28 44 12 66 11" fill="none" stroke="#fcfaf3" stroke-width="1.3"/><circle cx="69" cy="24" r="2" fill="#c63d26"/></g>
<g transform="rotate(240 50 50) matrix(.92 0 0 .92 4 4)"><path d="M50 50C36 42 32 28 38 18C44 8 62 4 80 12L68 14L71 18L60 19L63 24L54 25L57 31L50 32L53 38L48 39Z" fill="#35804f" stroke="#17264d" stroke-width=".8"/><path d="M47 44C37 28 44 12 66 11" fill="none" stroke="#fcfaf3" stroke-width="1.3"/><circle cx="69" cy="24" r="2" fill="#c63d26"/></g>
<g transform="rotate(300 50 50) matrix(.92 0 0 .92 4 4)"><path d="M50 50C36 42 32 28 38 18C44 8 62 4 80 12L68 14L71 18L60 19L63 24L54 25L57 31L50 32L53 38L48 39Z" fill="#27a5ab" stroke="#17264d" stroke-width=".8"/><path d="M47 44C37 28 44 12 66 11" fill="none" stroke="#fcfaf3" stroke-width="1.3"/><circle cx="69" cy="24" r="2" fill="#c63d26"/></g>
<g transform="rotate(0 50 50)"><circle cx="50" cy="44" r="4" fill="#1c3f94" stroke="#fcfaf3" stroke-width=".8"/></g>
<g transform="rotate(60 50 50)"><circle cx="50" cy="44" r="4" fill="#1c3f94" stroke="#fcfaf3" stroke-width=".8"/></g>
<g transform="rotate(120 50 50)"><circle cx="50" cy="44" r="4" fill="#1c3f94" stroke="#fcfaf3" stroke-width=".8"/></g>
<g transform="rotate(180 50 50)"><circle cx="50" cy="44" r="4" fill="#1c3f94" stroke="#fcfaf3" stroke-width=".8"/></g>
<g transform="rotate(240 50 50)"><circle cx="50" cy="44" r="4" fill="#1c3f94" stroke="#fcfaf3" stroke-width=".8"/></g>
<g transform="rotate(300 50 50)"><circle cx="50" cy="44" r="4" fill="#1c3f94" stroke="#fcfaf3" stroke-width=".8"/></g>
<circle cx="50" cy="50" r="3.5" fill="#c63d26" stroke="#fcfaf3"/></svg>
