<svg xmlns="http://www.w3.org/2000/svg" viewBox="0 0 32 32"><g fill="#eeb556" stroke="#7a3b1c" stroke-width="2"><circle cx="9" cy="22" r="6.5"/><circle cx="23" cy="22" r="6.5"/><circle cx="16" cy="10" r="6.5"/></g></svg>
