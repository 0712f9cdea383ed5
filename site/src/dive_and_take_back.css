/* layouts.css changes these for smaller windows. Its --controls-height has to follow any change in
   these buttons' height. */

#dive-row { display: flex; gap: 0.5rem }

#dive {
  display: none;
  flex: 2;
  height: 4.2rem;
  border: 2px solid var(--gold);
  border-radius: 1.2rem;
  background: #8f1733;
  color: #fff3e0;
  font: 700 1.3rem var(--font-heading);
  touch-action: none;
}

#dive.held { background: #d12a52 }

#take-back { flex: 1; touch-action: manipulation }

button { user-select: none; -webkit-user-select: none }

@media (pointer: coarse), (any-pointer: coarse) {
  #dive { display: block }
  #take-back { flex-direction: column; gap: 0.2rem; height: auto; border-radius: 1.2rem }
}
