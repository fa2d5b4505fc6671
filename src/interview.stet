// Draws the interview with the guest at the cursor, or the record of the searches.
import extra/tui { Frame, Run, Style }
import ./desk { Desk }
import ./dialogue { Line }
import ./paint { run }
import ./voices

// `top` is the first row in view.
data Page { rows: List<List<Run>>, top: Size }

// `size` includes the heading.
fn page(desk: Desk, size: (Int, Int)) -> Page {
  sketch = if desk.guest is some(guest) {
    voices.manner(guest).sketch
  } else {
    "Nobody counts the servants as company, but they write everything down."
  }

  var rows = tui.wrap([styled(:remark(sketch))], size.0), latest = 0
  for position, exchange in desk.night.history {
    if dialogue.interviewee(desk.night.notebook, exchange.move) != desk.guest { continue }
    rows.push([])
    latest = rows.size
    for line in dialogue.script(desk.night, position) { rows += tui.wrap([styled(line)], size.0) }
  }

  // An answer that's too long to fit is shown from its start.
  last_top = max(rows.size - (size.1 - 1), 0)
  Page { top: min(desk.scroll else latest, last_top), rows }
}

pub fn styled(line: Line) -> Run {
  match line {
    :question(text) => run("» {text}", paint.bold(paint.faint))
    :answer(text) => run("“{text}”")
    :remark(text) => run(text, Style { ..paint.faint, italic: true })
    :finding(text) => run(text)
    :discovery(text) => run(text, paint.gold)
  }
}

// Turns the interview forward or back by half a page, in a pane of this size.
pub fn scroll(edit desk: Desk, size: (Int, Int), direction: Int) {
  desk.scroll = max(page(desk, size).top + direction * (size.1 / 2), 0)
}

pub fn draw(edit frame: Frame, desk: Desk) {
  Page { rows, top } = page(desk, (frame.columns, frame.rows))
  for row, runs in rows[top..].first_items(frame.rows - 1) { frame.put_row(0, row + 1, runs) }

  heading = if desk.guest is some(guest) {
    run(guest.title.upper_ascii(), paint.person(guest))
  } else {
    run("SEARCHES", paint.bold(paint.gold))
  }

  paint.heading(edit frame, 0, heading, top > 0, rows.size - top >= frame.rows)
}
