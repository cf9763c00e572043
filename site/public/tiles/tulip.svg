<svg xmlns="http://www.w3.org/2000/svg" viewBox="0 0 100 100" stroke-linejoin="round" stroke-linecap="round">
<rect width="100" height="100" fill="#fcfaf3"/>
<g transform="rotate(0 50 50)"><path d="M0 0H17Q19 8 12 12Q8 19 0 17Z" fill="#1c3f94"/><path d="M0 0H10Q10 6 7 7Q6 10 0 10Z" fill="#27a5ab"/><circle r="4" fill="#c63d26"/></g>
<g transform="rotate(90 50 50)"><path d="M0 0H17Q19 8 12 12Q8 19 0 17Z" fill="#1c3f94"/><path d="M0 0H10Q10 6 7 7Q6 10 0 10Z" fill="#27a5ab"/><circle r="4" fill="#c63d26"/></g>
<g transform="rotate(180 50 50)"><path d="M0 0H17Q19 8 12 12Q8 19 0 17Z" fill="#1c3f94"/><path d="M0 0H10Q10 6 7 7Q6 10 0 10Z" fill="#27a5ab"/><circle r="4" fill="#c63d26"/></g>
<g transform="rotate(270 50 50)"><path d="M0 0H17Q19 8 12 12Q8 19 0 17Z" fill="#1c3f94"/><path d="M0 0H10Q10 6 7 7Q6 10 0 10Z" fill="#27a5ab"/><circle r="4" fill="#c63d26"/></g>
<path d="M50 56V94" stroke="#35804f" stroke-width="2.4"/><path d="M50 92C30 88 15 68 14 40C28 54 40 70 50 92Z" fill="#27a5ab" stroke="#17264d" stroke-width=".8"/><path d="M47 88C34 78 24 64 19 50" fill="none" stroke="#fcfaf3" stroke-width="1.2"/><circle cx="22" cy="28" r="3" fill="#1c3f94"/><g transform="matrix(-1 0 0 1 100 0)"><path d="M50 92C30 88 15 68 14 40C28 54 40 70 50 92Z" fill="#27a5ab" stroke="#17264d" stroke-width=".8"/><path d="M47 88C34 78 24 64 19 50" fill="none" stroke="#fcfaf3" stroke-width="1.2"/><circle cx="22" cy="28" r="3" fill="#1c3f94"/></g>
<path d="M50 6C43 20 40 32 50 52C60 32 57 20 50 6Z" fill="#1c3f94" stroke="#17264d" stroke-width=".8"/><path d="M50 62C34 62 31 47 35 34C37 26 36 18 31 12C45 18 50 36 50 62Z" fill="#c63d26" stroke="#17264d" stroke-width=".8"/><circle cx="42" cy="51" r="1.7" fill="#fcfaf3"/><circle cx="41.5" cy="43" r="1.4" fill="#fcfaf3"/><circle cx="41.5" cy="36" r="1.1" fill="#fcfaf3"/><g transform="matrix(-1 0 0 1 100 0)"><path d="M50 62C34 62 31 47 35 34C37 26 36 18 31 12C45 18 50 36 50 62Z" fill="#c63d26" stroke="#17264d" stroke-width=".8"/><circle cx="42" cy="51" r="1.7" fill="#fcfaf3"/><circle cx="41.5" cy="43" r="1.4" fill="#fcfaf3"/><circle cx="41.5" cy="36" r="1.1" fill="#fcfaf3"/></g>
</svg>
