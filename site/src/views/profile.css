.profile { width: 100%; max-width: 20rem; margin-top: 0.2rem; overflow: visible }
.lakes { fill: #8fc3de }
.ground { fill: light-dark(#d9cba6, #4d4a3c) }
.water { fill: none; stroke-width: 2; stroke-linejoin: round }
