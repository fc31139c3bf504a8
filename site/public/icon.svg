<svg xmlns="http://www.w3.org/2000/svg" viewBox="0 0 32 32"><rect width="32" height="32" rx="7" fill="#2a1a14"/><circle cx="16" cy="16" r="7" fill="#fffaf0"/><circle cx="16" cy="16" r="3.5" fill="#ffb81f"/><path d="M7 5v22q-8-11 0-22M25 5v22q8-11 0-22" fill="#d3dade"/></svg>
