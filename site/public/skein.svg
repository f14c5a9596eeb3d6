<svg xmlns="http://www.w3.org/2000/svg" viewBox="0 0 260 130" fill="#f3e9cf" fill-opacity=".22">
  <defs><path id="bird" d="M-16-3q10-7 16 3q5-12 16-8q-10 0-15 13q-7-11-17-8z"/></defs>
  <use href="#bird" transform="translate(30 84) scale(1.25)"/>
  <use href="#bird" transform="translate(72 60) rotate(-8)"/>
  <use href="#bird" transform="translate(86 102) rotate(9) scale(.95)"/>
  <use href="#bird" transform="translate(114 42) scale(.8)"/>
  <use href="#bird" transform="translate(136 110) rotate(-6) scale(.7)"/>
  <use href="#bird" transform="translate(154 30) rotate(10) scale(.65)"/>
  <use href="#bird" transform="translate(192 22) scale(.5)"/>
  <use href="#bird" transform="translate(224 18) scale(.4)"/>
</svg>
