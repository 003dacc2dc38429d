// The page's address: what it asked for as the page loaded, and what it's then changed to.
import router
import ./levels { Level }
import ./made
import ./quake

pub var linked_court: Level? = find_court(router.query("court") else "")

// It asks for a court, and names none.
pub var is_bad = @linked_court is none and asks_for_court()

pub var asks_for_workshop = router.query("workshop") is not none and router.query("court") is none

// A link may have been cut short, or mangled, in the very word "court".
fn asks_for_court() -> Bool {
  is_cut = router.url.cut('?') is (_, some(query)) and query != "" and "court".starts_with(query)
  router.query("court") is not none or is_cut or made.ends_in_id(router.url)
}

pub fn find_court(id: Str) -> Level? { levels.find(id) else quake.find(id) else made.find(id) }

pub fn show_court(id: Str) { router.replace("?court={id}") }

pub fn show_workshop() { router.replace("?workshop") }
