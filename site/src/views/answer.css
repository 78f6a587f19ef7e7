button { display: flex; align-items: center; gap: 0.3rem; justify-self: start; font-size: inherit }
.answer { display: grid; gap: 0.4rem }
p { margin: 0 }
ol { margin: 0; padding-left: 1.2rem }
li { margin: 0 0 0.2rem }
