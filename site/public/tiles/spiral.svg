<svg xmlns="http://www.w3.org/2000/svg" viewBox="0 0 100 100" stroke-linejoin="round" stroke-linecap="round">
<rect width="100" height="100" fill="#fcfaf3"/>
<g transform="rotate(0 50 50)"><path d="M27 27a2.5 2.5 0 0 1 5 0a6 6 0 0 1-12 0a9.5 9.5 0 0 1 19 0a13 13 0 0 1-26 0a17 17 0 0 1 34 0C47 36 44 42 50 50" fill="none" stroke="#1c3f94" stroke-width="1.8"/><circle cx="27" cy="27" r="2.3" fill="#c63d26"/><circle cx="30" cy="10" r="2.3" fill="#27a5ab"/><circle cx="13" cy="27" r="2.3" fill="#27a5ab"/><circle cx="26" cy="40" r="2.3" fill="#1c3f94"/><circle cx="39" cy="27" r="2.3" fill="#27a5ab"/><circle cx="50" cy="6" r="2.3" fill="#1c3f94"/><circle r="6" fill="#1c3f94"/></g>
<g transform="matrix(-1 0 0 1 100 0)"><path d="M27 27a2.5 2.5 0 0 1 5 0a6 6 0 0 1-12 0a9.5 9.5 0 0 1 19 0a13 13 0 0 1-26 0a17 17 0 0 1 34 0C47 36 44 42 50 50" fill="none" stroke="#1c3f94" stroke-width="1.8"/><circle cx="27" cy="27" r="2.3" fill="#c63d26"/><circle cx="30" cy="10" r="2.3" fill="#27a5ab"/><circle cx="13" cy="27" r="2.3" fill="#27a5ab"/><circle cx="26" cy="40" r="2.3" fill="#1c3f94"/><circle cx="39" cy="27" r="2.3" fill="#27a5ab"/><circle cx="50" cy="6" r="2.3" fill="#1c3f94"/><circle r="6" fill="#1c3f94"/></g>
<g transform="rotate(180 50 50)"><path d="M27 27a2.5 2.5 0 0 1 5 0a6 6 0 0 1-12 0a9.5 9.5 0 0 1 19 0a13 13 0 0 1-26 0a17 17 0 0 1 34 0C47 36 44 42 50 50" fill="none" stroke="#1c3f94" stroke-width="1.8"/><circle cx="27" cy="27" r="2.3" fill="#c63d26"/><circle cx="30" cy="10" r="2.3" fill="#27a5ab"/><circle cx="13" cy="27" r="2.3" fill="#27a5ab"/><circle cx="26" cy="40" r="2.3" fill="#1c3f94"/><circle cx="39" cy="27" r="2.3" fill="#27a5ab"/><circle cx="50" cy="6" r="2.3" fill="#1c3f94"/><circle r="6" fill="#1c3f94"/></g>
<g transform="matrix(1 0 0 -1 0 100)"><path d="M27 27a2.5 2.5 0 0 1 5 0a6 6 0 0 1-12 0a9.5 9.5 0 0 1 19 0a13 13 0 0 1-26 0a17 17 0 0 1 34 0C47 36 44 42 50 50" fill="none" stroke="#1c3f94" stroke-width="1.8"/><circle cx="27" cy="27" r="2.3" fill="#c63d26"/><circle cx="30" cy="10" r="2.3" fill="#27a5ab"/><circle cx="13" cy="27" r="2.3" fill="#27a5ab"/><circle cx="26" cy="40" r="2.3" fill="#1c3f94"/><circle cx="39" cy="27" r="2.3" fill="#27a5ab"/><circle cx="50" cy="6" r="2.3" fill="#1c3f94"/><circle r="6" fill="#1c3f94"/></g>
<circle cx="50" cy="50" r="6" fill="#27a5ab" stroke="#1c3f94" stroke-width="1.5"/></svg>
