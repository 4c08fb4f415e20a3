<svg xmlns="http://www.w3.org/2000/svg" viewBox="0 0 32 32">
  <circle cx="16" cy="16" r="14" fill="#f6b81e" stroke="#22262a" stroke-width="3"/>
  <path d="M2 16h28M16 2v28M12 9.5h8M12 22.5h8" stroke="#22262a" stroke-width="2"/>
</svg>
