<svg xmlns="http://www.w3.org/2000/svg" viewBox="0 0 16 16">
  <path fill="#e2c4b0" d="M0 0h9v16H0z"/>
  <path fill="#c9a06b" d="M9 0h7v10H9z"/>
  <path fill="#3f5648" d="M9 10h4v6H9z"/>
  <path fill="#b05a30" d="M13 10h3v6h-3z"/>
</svg>
