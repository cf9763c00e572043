<svg xmlns="http://www.w3.org/2000/svg" viewBox="0 0 100 100" stroke-linejoin="round" stroke-linecap="round">
<rect width="100" height="100" fill="#fcfaf3"/>
<g transform="rotate(0 50 50)"><path d="M0 0H17Q19 8 12 12Q8 19 0 17Z" fill="#27a5ab"/><path d="M0 0H10Q10 6 7 7Q6 10 0 10Z" fill="#1c3f94"/><circle r="4" fill="#c63d26"/></g>
<g transform="rotate(90 50 50)"><path d="M0 0H17Q19 8 12 12Q8 19 0 17Z" fill="#27a5ab"/><path d="M0 0H10Q10 6 7 7Q6 10 0 10Z" fill="#1c3f94"/><circle r="4" fill="#c63d26"/></g>
<g transform="rotate(180 50 50)"><path d="M0 0H17Q19 8 12 12Q8 19 0 17Z" fill="#27a5ab"/><path d="M0 0H10Q10 6 7 7Q6 10 0 10Z" fill="#1c3f94"/><circle r="4" fill="#c63d26"/></g>
<g transform="rotate(270 50 50)"><path d="M0 0H17Q19 8 12 12Q8 19 0 17Z" fill="#27a5ab"/><path d="M0 0H10Q10 6 7 7Q6 10 0 10Z" fill="#1c3f94"/><circle r="4" fill="#c63d26"/></g>
<path d="M50 66V95" stroke="#35804f" stroke-width="2.4"/><path d="M50 93C38 90 24 84 16 68C32 70 43 80 50 93Z" fill="#1c3f94" stroke="#17264d" stroke-width=".8"/><g transform="matrix(-1 0 0 1 100 0)"><path d="M50 93C38 90 24 84 16 68C32 70 43 80 50 93Z" fill="#1c3f94" stroke="#17264d" stroke-width=".8"/></g>
<g transform="rotate(-56 50 56)"><path d="M50 56L42 20L45 22L46 14L48.5 18L50 11L51.5 18L54 14L55 22L58 20Z" fill="#c63d26" stroke="#17264d" stroke-width=".8"/><path d="M50 44V27" stroke="#fcfaf3" stroke-width="1.2"/></g>
<g transform="rotate(56 50 56)"><path d="M50 56L42 20L45 22L46 14L48.5 18L50 11L51.5 18L54 14L55 22L58 20Z" fill="#c63d26" stroke="#17264d" stroke-width=".8"/><path d="M50 44V27" stroke="#fcfaf3" stroke-width="1.2"/></g>
<g transform="rotate(-28 50 56)"><path d="M50 56L42 20L45 22L46 14L48.5 18L50 11L51.5 18L54 14L55 22L58 20Z" fill="#c63d26" stroke="#17264d" stroke-width=".8"/><path d="M50 44V27" stroke="#fcfaf3" stroke-width="1.2"/></g>
<g transform="rotate(28 50 56)"><path d="M50 56L42 20L45 22L46 14L48.5 18L50 11L51.5 18L54 14L55 22L58 20Z" fill="#c63d26" stroke="#17264d" stroke-width=".8"/><path d="M50 44V27" stroke="#fcfaf3" stroke-width="1.2"/></g>
<g transform="rotate(0 50 56)"><path d="M50 56L42 20L45 22L46 14L48.5 18L50 11L51.5 18L54 14L55 22L58 20Z" fill="#c63d26" stroke="#17264d" stroke-width=".8"/><path d="M50 44V27" stroke="#fcfaf3" stroke-width="1.2"/></g>
<path d="M41 48L46 52L50 45L54 52L59 48C59 62 55 70 50 73C45 70 41 62 41 48Z" fill="#35804f" stroke="#17264d" stroke-width=".8"/></svg>
