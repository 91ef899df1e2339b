<svg xmlns="http://www.w3.org/2000/svg" viewBox="0 0 32 32"><rect width="32" height="32" rx="7" fill="#1d5c63"/><path d="M10 32c2-8-3-14 2-20" fill="none" stroke="#fff" stroke-width="5"/><path d="M16 9l14 5-14-1z" fill="#e9c46a"/><circle cx="13" cy="11" r="4.5" fill="#fff"/><path d="M10 7.5c3-2.5 7-.5 7.5 2.5z" fill="#d0382b"/></svg>
