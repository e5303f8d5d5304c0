<svg xmlns="http://www.w3.org/2000/svg" viewBox="0 0 32 32"><rect width="32" height="32" rx="7" fill="#14110f"/><path d="M6 21a10 10 0 0 1 8-9.8V8h4v3.2a10 10 0 0 1 8 9.8zM4 23h24v3H4z" fill="#f5a524"/></svg>
