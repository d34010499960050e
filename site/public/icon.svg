<svg xmlns="http://www.w3.org/2000/svg" viewBox="0 0 32 32"><circle cx="16" cy="16" r="15" fill="#1b5f82"/><path d="M6 11l7-5 2 6-3 4 3 4-3 6-5-7zM17 6l8 4 2 8-10 8 2-6-3-4 3-4z" fill="#ccce9d"/></svg>
