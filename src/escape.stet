// How Esc is told from Alt. A terminal sends Alt with a key as Esc and then that key, and keys that
// wait for a slow terminal arrive together. So that no Esc is lost, nothing counts as Alt.
import extra/term_ui as ui

pub fn options_without_alt() -> ui.Options { ui.Options { uses_alt: false } }

// Esc and then [ or O could begin an arrow, so term_ui reports those two as Alt whatever it's told.
pub fn is_pressed() -> Bool {
  ui.is_pressed(:escape) | ui.is_pressed(:char('['), :alt) | ui.is_pressed(:char('O'), :alt)
}
