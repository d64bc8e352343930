<svg xmlns="http://www.w3.org/2000/svg" viewBox="0 0 32 32">
  <rect width="32" height="32" rx="7" fill="#131933"/>
  <path d="M5 26v-8h5V8h6v5h5v7h6v6z" fill="#ffc857"/>
</svg>
