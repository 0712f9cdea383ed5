button {
  display: none;
  flex: none;
  height: 4.2rem;
  border: 2px solid var(--gold);
  border-radius: 1.2rem;
  background: #8f1733;
  color: #fff3e0;
  font: 700 1.3rem var(--font-heading);
  touch-action: none;
  user-select: none;
  -webkit-user-select: none;
}

button.held { background: #d12a52 }

@media (pointer: coarse), (any-pointer: coarse) {
  button { display: block }
}
