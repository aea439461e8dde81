<svg xmlns="http://www.w3.org/2000/svg" viewBox="0 0 32 32"><rect width="32" height="32" rx="6" fill="#f6ecd6"/><path d="M7 19a9 11 0 0 1 18 0h4v3H3v-3z" fill="#2b2420"/><path d="M7 17h18v2H7z" fill="#c9a24a"/></svg>
