// A picture of each prize, about 44 units across and centered on 0, 0.
import ./prizes { Prize }

pub view Trinket(prize: Prize) {
  match prize {
    :sugar => {
      <path d="M0 -18L17 -9L0 0L-17 -9Z" fill="#ffffff"/>
      <path d="M-17 -9L0 0V19L-17 10Z" fill="#e6dfd8"/>
      <path d="M17 -9L0 0V19L17 10Z" fill="#bdb4b4"/>
    }
    :cherry => {
      <path d="M-10 3Q-6 -12 3 -19Q9 -8 10 5" fill="none" stroke="#86c65a" stroke-width="2"/>
      <path d="M3 -19Q15 -23 20 -13Q9 -10 3 -19Z" fill="#5fae45"/>
      <circle cx="-10" cy="8" r="9.5" fill="#d91f3d"/>
      <circle cx="10" cy="11" r="9.5" fill="#f5394f"/>
      <path d="M-15 6q1 -3 4 -4M5 9q1 -3 4 -4" fill="none" stroke="#ffd0d4" stroke-width="2"/>
    }
    :key => {
      <g fill="none" stroke="#f2c14e" stroke-width="4.5" stroke-linecap="round">
        <circle cx="-9" cy="-9" r="8"/>
        <path d="M-3 -3L17 17M14 14l-6 6M7 7l-5 5"/>
      </g>
    }
    :feather => {
      <path d="M-12 13Q-17 -12 18 -20Q20 -7 13 1L6 2L9 6Q1 14 -12 13Z" fill="#3fd6b8"/>
      <path d="M-18 20Q-4 1 11 -12" fill="none" stroke="#eafff9" stroke-width="1.8"/>
    }
    :gem => {
      <path d="M-11 -15H11L21 -4L0 20L-21 -4Z" fill="#2f6ff0"/>
      <path d="M-11 -15H11L21 -4H-21Z" fill="#7db2ff"/>
      <path d="M0 -15L9 -4L0 20L-9 -4Z" fill="#c5deff" opacity="0.65"/>
    }
    :moon => {
      <path d="M4 -20A20 20 0 1 0 19 8A16.5 16.5 0 0 1 4 -20Z" fill="#fff0b8"/>
      <path d="M13 -13l2 4l4 2l-4 2l-2 4l-2 -4l-4 -2l4 -2Z" fill="white"/>
    }
    :crown => {
      <path d="M-17 11L-21 -12L-9 -2L0 -19L9 -2L21 -12L17 11Z" fill="#ffcf47"/>
      <rect x="-17" y="11" width="34" height="6" rx="2" fill="#d99622"/>
      <circle cy="3" r="4" fill="#e0314b"/>
    }
  }
}
