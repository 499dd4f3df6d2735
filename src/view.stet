// What the screen shows, and what each key does.
import extra/term_ui as ui
import ./field { Plot }
import ./field_map { Tile }

pub fn show(route: [Plot]) {
  ui.label("{route.size} plots")
  ui.canvas((edit frame) => field_map.draw(edit frame, route, 0, _ => Tile { text: " · " }))
  if ui.is_pressed(:char('q'), help: "quit") { ui.quit() }
  ui.key_help()
}
