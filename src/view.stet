// What the screen shows.
import extra/term_ui as ui
import extra/tui { Run }
import ./app { App }
import ./paint
import ./plan

pub fn show(edit _app: App) {
  ui.canvas((edit frame) => {
    paint.clear(edit frame)
    plan.draw(edit frame, (room, _, _) => [[Run { text: room.label, style: paint.faint }]])
  })

  if ui.is_pressed(:char('q')) { ui.quit() }
}
