<svg xmlns="http://www.w3.org/2000/svg" viewBox="0 0 32 32" fill-opacity="0.7">
  <circle cx="11" cy="16" r="10" fill="#27569e"/>
  <circle cx="21" cy="16" r="10" fill="#9a3f86"/>
</svg>
