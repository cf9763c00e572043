<svg xmlns="http://www.w3.org/2000/svg" viewBox="0 0 100 100" stroke-linejoin="round" stroke-linecap="round">
<rect width="100" height="100" fill="#1c3f94"/>
<g transform="rotate(0 50 50)"><path d="M0 0H17Q19 8 12 12Q8 19 0 17Z" fill="#27a5ab"/><path d="M0 0H10Q10 6 7 7Q6 10 0 10Z" fill="#fcfaf3"/><circle r="4" fill="#c63d26"/></g>
<g transform="rotate(90 50 50)"><path d="M0 0H17Q19 8 12 12Q8 19 0 17Z" fill="#27a5ab"/><path d="M0 0H10Q10 6 7 7Q6 10 0 10Z" fill="#fcfaf3"/><circle r="4" fill="#c63d26"/></g>
<g transform="rotate(180 50 50)"><path d="M0 0H17Q19 8 12 12Q8 19 0 17Z" fill="#27a5ab"/><path d="M0 0H10Q10 6 7 7Q6 10 0 10Z" fill="#fcfaf3"/><circle r="4" fill="#c63d26"/></g>
<g transform="rotate(270 50 50)"><path d="M0 0H17Q19 8 12 12Q8 19 0 17Z" fill="#27a5ab"/><path d="M0 0H10Q10 6 7 7Q6 10 0 10Z" fill="#fcfaf3"/><circle r="4" fill="#c63d26"/></g>
<g transform="rotate(0 50 50)"><path d="M50 50C34 34 38 18 50 6C62 18 66 34 50 50Z" fill="#fcfaf3"/><path d="M50 32C45 26 46 20 50 15C54 20 55 26 50 32Z" fill="#27a5ab"/></g>
<g transform="rotate(45 50 50)"><path d="M50 50C34 34 38 18 50 6C62 18 66 34 50 50Z" fill="#fcfaf3"/><path d="M50 32C45 26 46 20 50 15C54 20 55 26 50 32Z" fill="#27a5ab"/></g>
<g transform="rotate(90 50 50)"><path d="M50 50C34 34 38 18 50 6C62 18 66 34 50 50Z" fill="#fcfaf3"/><path d="M50 32C45 26 46 20 50 15C54 20 55 26 50 32Z" fill="#27a5ab"/></g>
<g transform="rotate(135 50 50)"><path d="M50 50C34 34 38 18 50 6C62 18 66 34 50 50Z" fill="#fcfaf3"/><path d="M50 32C45 26 46 20 50 15C54 20 55 26 50 32Z" fill="#27a5ab"/></g>
<g transform="rotate(180 50 50)"><path d="M50 50C34 34 38 18 50 6C62 18 66 34 50 50Z" fill="#fcfaf3"/><path d="M50 32C45 26 46 20 50 15C54 20 55 26 50 32Z" fill="#27a5ab"/></g>
<g transform="rotate(225 50 50)"><path d="M50 50C34 34 38 18 50 6C62 18 66 34 50 50Z" fill="#fcfaf3"/><path d="M50 32C45 26 46 20 50 15C54 20 55 26 50 32Z" fill="#27a5ab"/></g>
<g transform="rotate(270 50 50)"><path d="M50 50C34 34 38 18 50 6C62 18 66 34 50 50Z" fill="#fcfaf3"/><path d="M50 32C45 26 46 20 50 15C54 20 55 26 50 32Z" fill="#27a5ab"/></g>
<g transform="rotate(315 50 50)"><path d="M50 50C34 34 38 18 50 6C62 18 66 34 50 50Z" fill="#fcfaf3"/><path d="M50 32C45 26 46 20 50 15C54 20 55 26 50 32Z" fill="#27a5ab"/></g>
<circle cx="50" cy="50" r="18" fill="#1c3f94"/><g transform="rotate(0 50 50)"><circle cx="50" cy="39.5" r="5" fill="#c63d26" stroke="#fcfaf3"/></g>
<g transform="rotate(60 50 50)"><circle cx="50" cy="39.5" r="5" fill="#c63d26" stroke="#fcfaf3"/></g>
<g transform="rotate(120 50 50)"><circle cx="50" cy="39.5" r="5" fill="#c63d26" stroke="#fcfaf3"/></g>
<g transform="rotate(180 50 50)"><circle cx="50" cy="39.5" r="5" fill="#c63d26" stroke="#fcfaf3"/></g>
<g transform="rotate(240 50 50)"><circle cx="50" cy="39.5" r="5" fill="#c63d26" stroke="#fcfaf3"/></g>
<g transform="rotate(300 50 50)"><circle cx="50" cy="39.5" r="5" fill="#c63d26" stroke="#fcfaf3"/></g>
<circle cx="50" cy="50" r="5" fill="#27a5ab" stroke="#fcfaf3"/></svg>
