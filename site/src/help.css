section { display: grid; gap: 0.6rem; padding-top: 1rem; border-top: 1px solid #ffd58322 }
p { margin: 0; color: #cdb9ad; font-size: 0.85rem; line-height: 1.45 }
b { color: #fff3e0 }

.for-touch { display: none }

@media (pointer: coarse) {
  .for-keys { display: none }
  .for-touch { display: block }
}
