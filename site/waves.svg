<svg xmlns="http://www.w3.org/2000/svg" viewBox="0 0 480 28" preserveAspectRatio="none">
  <path d="M0 10q60-14 120 0t120 0t120 0t120 0v18H0z" fill="#7fe3e0" fill-opacity=".18"/>
  <path d="M0 18q40 10 80 0t80 0t80 0t80 0t80 0t80 0v10H0z" fill="#7fe3e0" fill-opacity=".22"/>
</svg>
