// Lets the other tests play as a player does, by pressing keys and reading the screen.
import random
import extra/term_ui as ui
import extra/tui { Frame, Key }
import ./app { App }
import ./dealer { CaseId }
import ./desk { Desk }
import ./desk_view
import ./evidence/cast { Guest }
import ./evidence/house { Slot }
import ./inquiry { Inquiry }
import ./level { Level }
import ./mystery { Mystery }
import ./sample { sample_case }
import ./saves { Shelf }
import ./view

pub const smallest_screen = (80, 24)

// A desk by itself, or a whole game, which also saves its case and can leave it.
pub trait Playable {
  press_key(edit self, key: Key)
  open_desk(self) -> read Desk
}

Desk is Playable {
  fn press_key(edit self, key: Key) { @press(key) }
  fn open_desk(self) -> read Desk { self }
}

App is Playable {
  fn press_key(edit self, key: Key) { @press(key) }

  fn open_desk(self) -> read Desk {
    :desk(desk) = @screen else panic("no case is open")
    desk
  }
}

pub fn Playable.type_keys(edit self, keys: Str) {
  for key in keys.chars { @press_key(:char(key)) }
}

pub fn Playable.go_to(edit self, guest: Guest?, slot: Slot) {
  while @open_desk().guest != guest { @press_key(:down) }
  while @open_desk().slot != slot { @press_key(:right) }
}

// Moves to the note at this position in the notebook, and pins or pairs it.
pub fn Playable.pick_note(edit self, position: Size) {
  note = copy @open_desk().night.notebook.notes[position]
  @go_to(note.speaker, note.fact.slot())
  while @open_desk().selected_note() != position { @press_key(:tab) }
  @type_keys(" ")
}

// A case on the desk, past its briefing.
pub fn desk_with(case: Mystery, level: Level) -> Desk {
  var desk = Desk.new(CaseId { level, number: 1 }, Inquiry.new(case))
  desk.press(:escape)
  desk
}

// The sample case on the desk, after its briefing and then these keys.
pub fn desk_after(keys: Str) -> Desk {
  var desk = Desk.new(CaseId { level: :constable, number: 1 }, Inquiry.new(sample_case()))
  desk.press(:enter)
  desk.type_keys(keys)
  desk
}

// A game at the menu, which lists what's in the folder of saves.
pub fn start_game() -> App { App { shelf: Shelf.load("saves"), dice: random.new(1) } }

// A game as `--level` and `--case` start it.
pub fn game_in(id: CaseId) -> App {
  var game = start_game()
  game.open(id)
  game
}

// A game that's at this desk, and knows of no saves.
pub fn game_at(take desk: Desk) -> App {
  App { shelf: Shelf.new("saves"), dice: random.new(1), screen: :desk(desk) }
}

// A game on a terminal, which a test can resize or leave waiting.
pub data Terminal { game: App, session: ui.Session }

pub fn Terminal.new(take game: App, size: (Int, Int) = smallest_screen) -> Terminal {
  Terminal { game, session: ui.Session.new(size) }
}

// Sends these keys as a terminal spells them, and returns the screen that they lead to.
pub fn Terminal.send(edit self, keys: Str) -> Text {
  @session.send_keys(keys, uses_alt: false)
  @session.render((edit provider) => with ui.View = edit provider { view.show(edit @game) }).text()
}

// Plays these keys in a game, and quits. Returns the last screen.
pub fn last_screen(take game: App, keys: Str, size: (Int, Int) = smallest_screen) -> Text {
  var terminal = Terminal.new(game, size)
  screen = terminal.send(keys)
  terminal.game.shelf.flush()
  screen
}

// The last screen of the sample case.
pub fn screen_after(keys: Str, size: (Int, Int) = smallest_screen) -> Text {
  last_screen(game_at(desk_after("")), keys, size)
}

// The last screen of the case that's first on the menu.
pub fn screen_on_resuming(keys: Str, size: (Int, Int) = smallest_screen) -> Text {
  last_screen(start_game(), "\r{keys}", size)
}

// What `draw` puts on a frame of this size.
pub fn text_drawn(size: (Int, Int), draw: fn(edit Frame)) -> Text {
  var frame = Frame.new(size)
  draw(edit frame)
  frame.text()
}

pub fn screen_of(desk: Desk, size: (Int, Int) = smallest_screen) -> Text {
  text_drawn(size, (edit frame) => desk_view.draw(edit frame, desk))
}

// The characters of a row from this column on, without the blanks at their end.
pub fn text_at(row: Str, column: Size, width: Size) -> Text {
  chars = row.pad_end(column + width).char_list()[column..column + width]
  chars.map(char => "{char}").join("").trim_end()
}
