<svg xmlns="http://www.w3.org/2000/svg" viewBox="0 0 32 32">
  <rect x="1" y="8" width="10" height="16" rx="2" fill="#2f7de1"/>
  <rect x="12" y="8" width="5" height="16" rx="2" fill="#9a8f7c"/>
  <rect x="18" y="8" width="10" height="16" rx="2" fill="#0fa37f"/>
  <rect x="29" y="13" width="3" height="6" rx="1" fill="#0fa37f"/>
</svg>
