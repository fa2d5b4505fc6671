// Draws the title, with the unfinished cases and the choice of a new one.
import extra/tui { Frame, Run }
import ./app { App, MenuItem }
import ./level { Level }
import ./paint { run }

// A ▒ is a lit window, and the ▓ is the scene of the crime.
const picture = [
  `     .        ║             .          ║      ☾   `,
  `         ▄▄▄▄▄█▄▄▄▄      ▄█▄      ▄▄▄▄▄█▄▄▄       `,
  `  .    ▄████████████▄▄▄▄█████▄▄▄▄███████████▄   . `,
  `        ██▒██▒██▒██████▒██▒██▒█████▒██▓██▒██      `,
  `        ████████████████████████████████████      `,
  `        ██▒██▒██▒███████▀   ▀██████▒██▒██▒██      `,
  ` ▁▁▁▁▁▁▁████████████████     ███████████████▁▁▁▁▁ `,
]

const visible_items = 7

table blurb(level: Level) -> Str {
  :constable      => "the notebook marks clashes for you"
  :inspector      => "more liars, and no hints"
  :superintendent => "everybody lies"
}

pub fn draw(edit frame: Frame, app: App, selected: Size) {
  top = (frame.rows - 22) / 2
  for row, line in picture {
    paint.centered(edit frame, top + row, line.char_list().map(char => tinted(char)))
  }

  title = run("M U R D E R   A T   T H E   M A N O R", paint.bold(paint.blood))
  paint.centered(edit frame, top + 8, [title])
  paint.centered(edit frame, top + 9, [
    run("Six guests, one body, and until morning.", paint.faint),
  ])

  items = app.menu()
  first = max(selected - visible_items + 1, 0)
  left = (frame.columns - 60) / 2
  for row, item in items[first..].first_items(visible_items) {
    frame.put_row(left, top + 11 + row, item_row(item, first + row == selected))
  }

  if first + visible_items < items.size { frame.put(left + 2, top + 18, "▼ more", paint.faint) }
  if not app.shelf.unreadable.is_empty() {
    damage = "Saves that can't be read: {app.shelf.unreadable.join(", ")}"
    paint.centered(edit frame, top + 19, [run(tui.truncate(damage, frame.columns), paint.blood)])
  }

  paint.centered(edit frame, top + 21, paint.keys([
    ("Arrows", "choose"),
    ("Enter", "begin"),
    ("q", "quit"),
  ]))
}

fn tinted(char: Char) -> Run {
  match char {
    '▒' => run("█", paint.gold)
    '▓' => run("█", paint.blood)
    '.' | '☾' => run("{char}")
    else => run("{char}", paint.wall)
  }
}

fn item_row(item: MenuItem, is_selected: Bool) -> List<Run> {
  (name, detail) = match item {
    :resume(id) => ("Resume #{id.number}", "unfinished, as {id.level.title}")
    :new_case(level) => ("New: {level.title}", Text(blurb(level)))
  }

  style = if is_selected { paint.bold(paint.gold) } else { paint.plain }
  [
    run(if is_selected { "> " } else { "  " }, style),
    run(name.pad_end(21), style),
    run(" {detail}", paint.faint),
  ]
}
