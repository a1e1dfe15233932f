<svg xmlns="http://www.w3.org/2000/svg" viewBox="0 0 32 32">
  <rect width="32" height="32" rx="7" fill="#8fc3f2"/>
  <rect x="14.5" y="2" width="3" height="28" rx="1.5" fill="#c48d2e"/>
  <rect x="13" y="21" width="16" height="7" rx="3.5" fill="#ffb0c4"/>
  <rect x="3" y="13" width="16" height="7" rx="3.5" fill="#ffe98c"/>
  <rect x="13" y="5" width="16" height="7" rx="3.5" fill="#fff"/>
</svg>
