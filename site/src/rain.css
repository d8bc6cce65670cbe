.rain { position: absolute; inset: 0; pointer-events: none }

i {
  position: absolute;
  width: 64px;
  height: 64px;
  margin: -32px;
  border: 1.5px solid light-dark(#5d7494, #a9c7f5);
  border-radius: 50%;
  outline: 1px solid light-dark(#5d749488, #a9c7f588);
  outline-offset: -14px;
  opacity: 0;
  animation: ripple 5s infinite;
}

@keyframes ripple {
  0% { opacity: 0.55; scale: 0.05; animation-timing-function: ease-out }
  40%, 100% { opacity: 0; scale: 1 }
}

@media (prefers-reduced-motion: reduce) {
  i { animation: none }
}
