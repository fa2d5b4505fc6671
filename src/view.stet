// Fits the game to the terminal, and passes it the keys.
import extra/term_ui as ui
import extra/tui { Frame, Key }
import ./app { App }
import ./desk_view
import ./finale_view
import ./grudge_view
import ./interview
import ./menu_view
import ./paint { run }

const replay_pace = 4s
const smallest = (80, 24)

// In a larger terminal, the game is centered.
const largest = (128, 36)

pub fn show(edit app: App) {
  ui.with_size((columns, rows) => {
    size = (min(columns, largest.0), min(rows, largest.1))
    fits = columns >= smallest.0 and rows >= smallest.1
    ui.intercept_keys(event => {
      :key(key, :plain | :shift) = event else return false
      if fits { press(edit app, key, size) }
      if app.has_quit or (not fits and key == :char('q')) { ui.quit() }
      true
    })

    ui.canvas((edit frame) => {
      paint.clear(edit frame)
      if not fits { return ask_for_space(edit frame) }
      corner = ((columns - size.0) / 2, (rows - size.1) / 2)
      paint.pane(edit frame, corner, size, (edit pane) => draw(edit pane, app))
    })
  })

  if edit app.screen is :finale(ending) and ending.is_running() {
    if ui.every("replay", replay_pace) { ending.tick() }
  }
}

fn draw(edit frame: Frame, app: App) {
  match app.screen {
    :menu(selected) => menu_view.draw(edit frame, app, selected)
    :desk(desk) => desk_view.draw(edit frame, desk)
    :finale(ending) => finale_view.draw(edit frame, ending)
  }

  if not app.banner.is_empty() {
    paint.band(edit frame, 0, [run(" {app.banner}", paint.bold(paint.blood))])
  }
}

fn ask_for_space(edit frame: Frame) {
  words = "Please make the terminal at least {smallest.0} by {smallest.1}, or press q to quit."
  _ = paint.paragraph(edit frame, 0, 0, [run(words)])
}

// Scrolling is handled here, since it depends on the size of the screen.
fn press(edit app: App, key: Key, size: (Int, Int)) {
  :desk(desk) = edit app.screen else return app.press(key)
  direction = match key {
    :char('[') | :page_up => -1
    :char(']') | :page_down => 1
    else => return app.press(key)
  }

  match desk.mode {
    :browsing =>
      interview.scroll(edit desk, desk_view.interview_size(desk, size.0, size.1), direction)
    :weighing_grudges(page) => {
      rows = desk_view.page_height(size.1)
      desk.mode = :weighing_grudges(grudge_view.scrolled(desk, page, rows, direction))
    }
    else => app.press(key)
  }
}
