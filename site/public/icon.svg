<svg xmlns="http://www.w3.org/2000/svg" viewBox="0 0 32 32">
  <rect width="32" height="32" rx="7" fill="#16233a"/>
  <rect x="5" y="8" width="8" height="7" rx="1.5" fill="#6cc3f5"/>
  <rect x="14" y="8" width="13" height="7" rx="1.5" fill="#f0b45a"/>
  <rect x="5" y="17" width="14" height="7" rx="1.5" fill="#bda6fa"/>
  <rect x="20" y="17" width="7" height="7" rx="1.5" fill="#74d39b"/>
</svg>
