<svg xmlns="http://www.w3.org/2000/svg" viewBox="0 0 100 100" stroke-linejoin="round" stroke-linecap="round">
<rect width="100" height="100" fill="#fcfaf3"/>
<g transform="rotate(0 50 50)"><path d="M0 0H17Q19 8 12 12Q8 19 0 17Z" fill="#1c3f94"/><path d="M0 0H10Q10 6 7 7Q6 10 0 10Z" fill="#27a5ab"/><circle r="4" fill="#c63d26"/></g>
<g transform="rotate(90 50 50)"><path d="M0 0H17Q19 8 12 12Q8 19 0 17Z" fill="#1c3f94"/><path d="M0 0H10Q10 6 7 7Q6 10 0 10Z" fill="#27a5ab"/><circle r="4" fill="#c63d26"/></g>
<g transform="rotate(180 50 50)"><path d="M0 0H17Q19 8 12 12Q8 19 0 17Z" fill="#1c3f94"/><path d="M0 0H10Q10 6 7 7Q6 10 0 10Z" fill="#27a5ab"/><circle r="4" fill="#c63d26"/></g>
<g transform="rotate(270 50 50)"><path d="M0 0H17Q19 8 12 12Q8 19 0 17Z" fill="#1c3f94"/><path d="M0 0H10Q10 6 7 7Q6 10 0 10Z" fill="#27a5ab"/><circle r="4" fill="#c63d26"/></g>
<circle cx="50" cy="22" r="14" fill="#1c3f94" stroke="#17264d" stroke-width=".8"/><circle cx="50" cy="25" r="9" fill="#fcfaf3"/><circle cx="50" cy="28" r="5" fill="#c63d26"/>
<circle cx="35" cy="48" r="14" fill="#1c3f94" stroke="#17264d" stroke-width=".8"/><circle cx="37.5" cy="46.5" r="9" fill="#fcfaf3"/><circle cx="40.0" cy="45.0" r="5" fill="#c63d26"/>
<circle cx="65" cy="48" r="14" fill="#1c3f94" stroke="#17264d" stroke-width=".8"/><circle cx="62.5" cy="46.5" r="9" fill="#fcfaf3"/><circle cx="60.0" cy="45.0" r="5" fill="#c63d26"/>
<path d="M8 76C22 64 34 80 50 71C66 62 78 80 92 72C78 88 66 70 50 79C34 88 22 72 8 76Z" fill="#27a5ab" stroke="#17264d" stroke-width=".8"/><g transform="translate(12.5 30) scale(.75)"><path d="M8 76C22 64 34 80 50 71C66 62 78 80 92 72C78 88 66 70 50 79C34 88 22 72 8 76Z" fill="#27a5ab" stroke="#17264d" stroke-width=".8"/></g></svg>
