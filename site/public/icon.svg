<svg xmlns="http://www.w3.org/2000/svg" viewBox="0 0 32 32" fill="none" stroke-width="3.5">
  <rect width="32" height="32" rx="7" fill="#1a2130"/>
  <rect x="13" y="13" width="14" height="14" rx="3" stroke="#35c9bd"/>
  <rect x="5" y="5" width="14" height="14" rx="3" stroke="#ff9a3d"/>
</svg>
