div { display: flex; gap: 0.5rem }

#dive {
  display: none;
  flex: 2;
  height: 4.2rem;
  border: 2px solid var(--gold);
  border-radius: 1.2rem;
  background: #8f1733;
  color: #fff3e0;
  font: 700 1.3rem var(--font-heading);
  touch-action: none;
}

#dive.held { background: #d12a52 }

#take-back { flex: 1; touch-action: manipulation }

button { user-select: none; -webkit-user-select: none }

@media (pointer: coarse), (any-pointer: coarse) {
  #dive { display: block }
  #take-back { flex-direction: column; gap: 0.2rem; height: auto; border-radius: 1.2rem }
}

@media (max-width: 552px) and (max-height: 519px), (max-height: 279px) {
  div { gap: 0.3rem }
  #dive { height: 2.9rem; padding: 0; font-size: 0.95rem; line-height: 1.1; white-space: normal }
  #take-back { padding-block: 0; padding-inline: 0.3rem; font-size: 0.7rem }
}
