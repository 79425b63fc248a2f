<svg xmlns="http://www.w3.org/2000/svg" viewBox="-16 -42 32 32">
  <path d="M0-10V-20" stroke="#3f8a3c" stroke-width="3"/>
  <path d="M0-18Q-13-19-11-39L-5-33L0-41L5-33L11-39Q13-19 0-18Z" fill="#e23a33"/>
</svg>
