<svg xmlns="http://www.w3.org/2000/svg" viewBox="0 0 100 100" stroke-linejoin="round" stroke-linecap="round">
<rect width="100" height="100" fill="#27a5ab"/>
<g transform="rotate(0 50 50)"><circle r="7" fill="#fcfaf3"/><circle r="4" fill="#c63d26"/></g>
<g transform="rotate(90 50 50)"><circle r="7" fill="#fcfaf3"/><circle r="4" fill="#c63d26"/></g>
<g transform="rotate(180 50 50)"><circle r="7" fill="#fcfaf3"/><circle r="4" fill="#c63d26"/></g>
<g transform="rotate(270 50 50)"><circle r="7" fill="#fcfaf3"/><circle r="4" fill="#c63d26"/></g>
<polygon points="50.0,1.0 64.3,15.4 84.6,15.4 84.6,35.7 99.0,50.0 84.6,64.3 84.6,84.6 64.3,84.6 50.0,99.0 35.7,84.6 15.4,84.6 15.4,64.3 1.0,50.0 15.4,35.7 15.4,15.4 35.7,15.4" fill="#fcfaf3" />
<polygon points="50.0,7.0 62.6,19.6 80.4,19.6 80.4,37.4 93.0,50.0 80.4,62.6 80.4,80.4 62.6,80.4 50.0,93.0 37.4,80.4 19.6,80.4 19.6,62.6 7.0,50.0 19.6,37.4 19.6,19.6 37.4,19.6" fill="#1c3f94" />
<polygon points="61.5,22.3 66.2,33.8 77.7,38.5 73.0,50.0 77.7,61.5 66.2,66.2 61.5,77.7 50.0,73.0 38.5,77.7 33.8,66.2 22.3,61.5 27.1,50.0 22.3,38.5 33.8,33.8 38.5,22.3 50.0,27.1" fill="#fcfaf3" />
<g transform="rotate(22.5 50 50)"><path d="M50 50C44 42 46 34 50 29C54 34 56 42 50 50Z" fill="#c63d26"/></g>
<g transform="rotate(67.5 50 50)"><path d="M50 50C44 42 46 34 50 29C54 34 56 42 50 50Z" fill="#c63d26"/></g>
<g transform="rotate(112.5 50 50)"><path d="M50 50C44 42 46 34 50 29C54 34 56 42 50 50Z" fill="#c63d26"/></g>
<g transform="rotate(157.5 50 50)"><path d="M50 50C44 42 46 34 50 29C54 34 56 42 50 50Z" fill="#c63d26"/></g>
<g transform="rotate(202.5 50 50)"><path d="M50 50C44 42 46 34 50 29C54 34 56 42 50 50Z" fill="#c63d26"/></g>
<g transform="rotate(247.5 50 50)"><path d="M50 50C44 42 46 34 50 29C54 34 56 42 50 50Z" fill="#c63d26"/></g>
<g transform="rotate(292.5 50 50)"><path d="M50 50C44 42 46 34 50 29C54 34 56 42 50 50Z" fill="#c63d26"/></g>
<g transform="rotate(337.5 50 50)"><path d="M50 50C44 42 46 34 50 29C54 34 56 42 50 50Z" fill="#c63d26"/></g>
<circle cx="50" cy="50" r="5" fill="#27a5ab" stroke="#fcfaf3"/></svg>
