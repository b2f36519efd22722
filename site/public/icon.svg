<svg xmlns="http://www.w3.org/2000/svg" viewBox="-26 -105 52 52" stroke="#2e2433" stroke-width="1.8" stroke-linecap="round" stroke-linejoin="round">
  <path d="M6 -88q12 -2 14 -15q6 18 -8 22zM-6 -88q-12 -2 -14 -15q-6 18 8 22z" fill="#f6ead2"/>
  <path d="M-13 -88q13 -5 26 0q4 28 -13 33q-17 -5 -13 -33z" fill="#c2412f"/>
  <path d="M-6 -79h.1M6 -79h.1" stroke="#fff" stroke-width="8"/>
  <path d="M-6 -79h.1M6 -79h.1" stroke-width="3.5"/>
  <path d="M-8 -69h16q-1 8 -8 8t-8 -8z" fill="#fff"/>
</svg>
