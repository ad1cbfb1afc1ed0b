<svg xmlns="http://www.w3.org/2000/svg" viewBox="0 0 32 32">
  <circle cx="16" cy="8" r="6" fill="#222"/>
  <circle cx="16" cy="19" r="12" fill="#d9412b"/>
  <path d="M16 7v24" stroke="#222" stroke-width="2"/>
  <path d="M10 16h0M22 16h0M11 24h0M21 24h0" stroke="#222" stroke-width="4.5" stroke-linecap="round"/>
</svg>
