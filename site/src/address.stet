// The page's address, which names the show that's on, as in `?show=42`.
import router
import ./session
import ./shows { ShowNumber, parse_number }

pub fn show_named() -> ShowNumber? { parse_number(try router.query("show")) }

pub fn names_bad_show() -> Bool { router.query("show") is not none and show_named() is none }

// Replacing the address adds no step to the browser's history.
task name_show {
  restart on session.show_number, router.query("show")

  router.replace("?show={session.show_number}")
}
