<svg xmlns="http://www.w3.org/2000/svg" viewBox="0 0 100 100" stroke-linejoin="round" stroke-linecap="round">
<rect width="100" height="100" fill="#fcfaf3"/>
<g transform="rotate(0 50 50)"><path d="M0 0H17Q19 8 12 12Q8 19 0 17Z" fill="#1c3f94"/><path d="M0 0H10Q10 6 7 7Q6 10 0 10Z" fill="#27a5ab"/><circle r="4" fill="#c63d26"/></g>
<g transform="rotate(90 50 50)"><path d="M0 0H17Q19 8 12 12Q8 19 0 17Z" fill="#1c3f94"/><path d="M0 0H10Q10 6 7 7Q6 10 0 10Z" fill="#27a5ab"/><circle r="4" fill="#c63d26"/></g>
<g transform="rotate(180 50 50)"><path d="M0 0H17Q19 8 12 12Q8 19 0 17Z" fill="#1c3f94"/><path d="M0 0H10Q10 6 7 7Q6 10 0 10Z" fill="#27a5ab"/><circle r="4" fill="#c63d26"/></g>
<g transform="rotate(270 50 50)"><path d="M0 0H17Q19 8 12 12Q8 19 0 17Z" fill="#1c3f94"/><path d="M0 0H10Q10 6 7 7Q6 10 0 10Z" fill="#27a5ab"/><circle r="4" fill="#c63d26"/></g>
<path d="M48 92C22 86 30 66 18 56C12 48 26 40 24 28" fill="none" stroke="#17264d" stroke-width="1.1"/><g transform="translate(24 27)"><circle cy="-3.6" r="2.6" fill="#1c3f94" transform="rotate(0)"/><circle cy="-3.6" r="2.6" fill="#1c3f94" transform="rotate(72)"/><circle cy="-3.6" r="2.6" fill="#1c3f94" transform="rotate(144)"/><circle cy="-3.6" r="2.6" fill="#1c3f94" transform="rotate(216)"/><circle cy="-3.6" r="2.6" fill="#1c3f94" transform="rotate(288)"/><circle r="2" fill="#c63d26" stroke="#fcfaf3" stroke-width=".7"/></g>
<g transform="translate(16 50)"><circle cy="-3.6" r="2.6" fill="#1c3f94" transform="rotate(0)"/><circle cy="-3.6" r="2.6" fill="#1c3f94" transform="rotate(72)"/><circle cy="-3.6" r="2.6" fill="#1c3f94" transform="rotate(144)"/><circle cy="-3.6" r="2.6" fill="#1c3f94" transform="rotate(216)"/><circle cy="-3.6" r="2.6" fill="#1c3f94" transform="rotate(288)"/><circle r="2" fill="#c63d26" stroke="#fcfaf3" stroke-width=".7"/></g>
<g transform="translate(26 74)"><circle cy="-3.6" r="2.6" fill="#1c3f94" transform="rotate(0)"/><circle cy="-3.6" r="2.6" fill="#1c3f94" transform="rotate(72)"/><circle cy="-3.6" r="2.6" fill="#1c3f94" transform="rotate(144)"/><circle cy="-3.6" r="2.6" fill="#1c3f94" transform="rotate(216)"/><circle cy="-3.6" r="2.6" fill="#1c3f94" transform="rotate(288)"/><circle r="2" fill="#c63d26" stroke="#fcfaf3" stroke-width=".7"/></g>
<g transform="matrix(-1 0 0 1 100 0)"><path d="M48 92C22 86 30 66 18 56C12 48 26 40 24 28" fill="none" stroke="#17264d" stroke-width="1.1"/><g transform="translate(24 27)"><circle cy="-3.6" r="2.6" fill="#1c3f94" transform="rotate(0)"/><circle cy="-3.6" r="2.6" fill="#1c3f94" transform="rotate(72)"/><circle cy="-3.6" r="2.6" fill="#1c3f94" transform="rotate(144)"/><circle cy="-3.6" r="2.6" fill="#1c3f94" transform="rotate(216)"/><circle cy="-3.6" r="2.6" fill="#1c3f94" transform="rotate(288)"/><circle r="2" fill="#c63d26" stroke="#fcfaf3" stroke-width=".7"/></g>
<g transform="translate(16 50)"><circle cy="-3.6" r="2.6" fill="#1c3f94" transform="rotate(0)"/><circle cy="-3.6" r="2.6" fill="#1c3f94" transform="rotate(72)"/><circle cy="-3.6" r="2.6" fill="#1c3f94" transform="rotate(144)"/><circle cy="-3.6" r="2.6" fill="#1c3f94" transform="rotate(216)"/><circle cy="-3.6" r="2.6" fill="#1c3f94" transform="rotate(288)"/><circle r="2" fill="#c63d26" stroke="#fcfaf3" stroke-width=".7"/></g>
<g transform="translate(26 74)"><circle cy="-3.6" r="2.6" fill="#1c3f94" transform="rotate(0)"/><circle cy="-3.6" r="2.6" fill="#1c3f94" transform="rotate(72)"/><circle cy="-3.6" r="2.6" fill="#1c3f94" transform="rotate(144)"/><circle cy="-3.6" r="2.6" fill="#1c3f94" transform="rotate(216)"/><circle cy="-3.6" r="2.6" fill="#1c3f94" transform="rotate(288)"/><circle r="2" fill="#c63d26" stroke="#fcfaf3" stroke-width=".7"/></g>
</g>
<path d="M47.5 80H52.5L54 95H46Z" fill="#c63d26" stroke="#17264d" stroke-width=".8"/><path d="M53 5C44 22 35 44 35 64C35 78 42 84 50 84C58 84 65 78 65 64C65 44 54 24 53 5Z" fill="#35804f" stroke="#17264d" stroke-width=".8"/><path d="M46 32L50 36L54 32" fill="none" stroke="#fcfaf3" stroke-width="1.2"/><path d="M44 40L50 46L56 40" fill="none" stroke="#fcfaf3" stroke-width="1.2"/><path d="M42 48L50 56L58 48" fill="none" stroke="#fcfaf3" stroke-width="1.2"/><path d="M41 57L50 66L59 57" fill="none" stroke="#fcfaf3" stroke-width="1.2"/><path d="M41 67L50 76L59 67" fill="none" stroke="#fcfaf3" stroke-width="1.2"/></svg>
