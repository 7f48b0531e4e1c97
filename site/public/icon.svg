<svg xmlns="http://www.w3.org/2000/svg" viewBox="0 0 32 32" fill="none" stroke-width="2.5" stroke-linecap="round">
  <rect width="32" height="32" rx="7" fill="#132c4a"/>
  <g stroke="#e3b45b"><circle cx="10" cy="10" r="3.5"/><path d="M10 14v12h3m-3-4h3"/></g>
  <g stroke="#a9c9ee"><circle cx="22" cy="10" r="3.5"/><path d="M22 14v12h3m-3-4h3"/></g>
</svg>
