// How to play.

pub view Help() {
  <section aria-label="How to play">
    <p class="for-keys">
      <b>"Steer"</b>
      " with the mouse or the arrow keys. Hold the mouse button or "
      <kbd>"Space"</kbd>
      " to "
      <b>"dive"</b> ". "
      <kbd>"B"</kbd>
      " or "
      <b>"Take back"</b>
      " undoes your last dive. "
      <kbd>"P"</kbd>
      " pauses."
    </p>
    <p class="for-touch">
      <b>"Steer"</b>
      " by touching the gong where she should land. "
      <b>"Take back"</b>
      " undoes your last dive."
    </p>
    <p>
      <b>"Sinking metal glows."</b>
      " Land on a pattern's glow to feed it, or on its rising metal to hush it. Longer dives hit harder."
    </p>
    <p>
      <b>"Dashed lines are motionless."</b>
      " Land on one to leave the pattern of that color alone."
    </p>
    <p>
      <b>"Get every bar into its box"</b>
      " to shatter a prize's glass. Then let the gong throw her up to it."
    </p>
  </section>
}
