<svg xmlns="http://www.w3.org/2000/svg" viewBox="0 0 48 48">
  <path d="M20 10 16 3M28 10l4-7M13 22 5 17M35 22l8-5M11 30H3M37 30h8M14 37l-6 7M34 37l6 7" fill="none" stroke="#3d3a33" stroke-width="3" stroke-linecap="round"/>
  <circle cx="24" cy="14" r="7" fill="#3d3a33"/>
  <ellipse cx="24" cy="30" rx="13" ry="15" fill="#d9482b"/>
  <path d="M24 15v30" stroke="#3d3a33" stroke-width="2"/>
</svg>
