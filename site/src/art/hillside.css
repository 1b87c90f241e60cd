svg { display: block; width: 100%; height: clamp(170px, 16vw, 260px); overflow: visible }
.sun { fill: light-dark(#ffe28a, #e9ecdc) }
.cloud { fill: light-dark(white, #3a4c66) }
.far { fill: light-dark(#c5dcb4, #27404a) }
.middle { fill: light-dark(#a9d08a, #2c4f45) }
.near { fill: light-dark(#8fc267, #35603f) }
.tree { fill: light-dark(#5f9a57, #1f3b37) }
.trunk { fill: light-dark(#7c5a3a, #1b2a2a) }

.jumper { translate: 640px 180px; animation: jump 15s linear infinite }

@keyframes jump {
  0% { translate: -80px 184px }
  43% { translate: 680px 180px; rotate: 0deg }
  45% { translate: 722px 120px; rotate: -22deg }
  47% { translate: 768px 88px }
  49% { translate: 815px 84px; rotate: 4deg }
  51% { translate: 862px 110px; rotate: 22deg }
  54% { translate: 920px 180px; rotate: 0deg }
  100% { translate: 1680px 184px }
}
