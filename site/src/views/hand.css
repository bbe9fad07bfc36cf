.in-hand {
  position: fixed;
  z-index: 10;
  width: 6rem;
  height: 4.5rem;
  border: 3px solid white;
  box-shadow: 0 8px 24px rgb(40 30 20 / .4);
  pointer-events: none;
  rotate: -4deg;
  translate: -50% -60%;
}
