<svg xmlns="http://www.w3.org/2000/svg" viewBox="0 0 32 32">
  <circle cx="16" cy="16" r="16" fill="#101a38"/>
  <path d="M12 28V13a6 6 0 1 1 6 6H7" fill="none" stroke="#a9f26b" stroke-width="3" stroke-linecap="round"/>
</svg>
