<svg xmlns="http://www.w3.org/2000/svg" viewBox="0 0 32 32">
  <rect width="32" height="32" rx="7" fill="#8fc267"/>
  <g fill="#fffdf7"><circle cx="10" cy="12" r="6"/><circle cx="22" cy="12" r="6"/><circle cx="9" cy="20" r="6"/><circle cx="23" cy="20" r="6"/><circle cx="16" cy="23" r="6"/></g>
  <g fill="#37302f"><ellipse cx="16" cy="18" rx="6" ry="8"/><ellipse cx="16" cy="14" rx="11" ry="2.2"/></g>
  <g fill="#fffdf7"><circle cx="16" cy="8" r="5"/><circle cx="13.5" cy="17" r="1.5"/><circle cx="18.5" cy="17" r="1.5"/></g>
</svg>
