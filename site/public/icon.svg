<svg xmlns="http://www.w3.org/2000/svg" viewBox="0 0 32 32"><rect width="32" height="32" rx="7" fill="#101c2b"/><path d="M16 4 27 16 16 28 5 16Z" fill="#75aadb"/><path d="M16 4 19 18 5 16Z" fill="#fff"/><path d="M19 18 27 16 16 28Z" fill="#3f7cb5"/></svg>
