.counsel { display: grid; grid-template-columns: 2fr 3fr; align-items: center; gap: 1rem }
.stack { --gap: .6rem }
p { font-size: 1.2rem; font-style: italic; line-height: 1.3 }
