// Which screen is showing, and how one leads to the next.
import random { Rng }
import extra/tui { Key }
import ./dealer { CaseId }
import ./desk { Desk }
import ./finale { Finale }
import ./level { Level }
import ./saves { Saved, Shelf }
import ./vetting/dead_ends { has_dead_end }

// The menu holds its selected row.
pub type Screen = menu(Size) | desk(Desk) | finale(Finale)

pub type MenuItem = new_case(Level) | resume(CaseId)

pub data App {
  shelf: Shelf,
  // Chooses the numbers of new cases.
  dice: Rng,
  screen: Screen = :menu(0),
  // Says why a case can't be opened or saved. It covers the top row of any screen.
  banner: Text = "",
  has_quit: Bool = false,
}

pub fn App.menu(self) -> List<MenuItem> {
  @shelf.cases.map(saved => MenuItem.resume(saved.id))
    + Level.all.map(level => MenuItem.new_case(level))
}

const dead_end_warning =
  "Warning: catching liars in the wrong order can make this old case unprovable."

pub fn App.open(edit self, id: CaseId) {
  night = @shelf.open(id)
  notice = if has_dead_end(night.case) { dead_end_warning } else { "" }
  @screen = :desk(Desk.new(id, night, notice))
}

pub fn App.press(edit self, key: Key) {
  // The game may be suspended as soon as a key has been handled, so no change waits to be written.
  claim after Shelf.put(_, _) returned _ { Shelf.flush called }
  claim after Shelf.remove(_, _) returned _ { Shelf.flush called }

  @banner = ""

  // At the verdict any key begins the replay, since there's no coming back to it from the menu.
  is_at_verdict = @screen is :finale(ending) and ending.slot is none
  if key == :char('q') and not is_at_verdict {
    if @screen is :menu(_) { @has_quit = true } else { @screen = :menu(0) }
    return
  }

  match edit @screen {
    :menu(row) => @press_in_menu(key, copy row)
    :finale(ending) => ending.press(key)
    :desk(current) => {
      moves_before = current.night.history.size
      pencil_before = copy current.night.pencil
      current.press(key)
      if current.accusation is some((accused, grudge)) {
        @shelf.remove(current.id)
        @screen = :finale(Finale { night: current.night, accused, grudge })
        @save()
      } else if current.night.history.size > moves_before or current.night.pencil != pencil_before {
        @shelf.put(Saved.of(current.id, current.night))
        @save()
      }
    }
  }
}

// Play goes on if this fails, and it can be tried again.
pub fn App.save(edit self) {
  @banner = ""
  @shelf.flush() catch e { @banner = "Not saved: {e}" }
}

fn App.press_in_menu(edit self, key: Key, row: Size) {
  items = @menu()
  match key {
    :up | :char('k') => @screen = :menu((row - 1).floor_mod(items.size))
    :down | :char('j') => @screen = :menu((row + 1) % items.size)
    :enter | :char(' ') => {
      id = match items[row] {
        :resume(saved) => saved
        :new_case(level) => @unused_id(level)
      }

      @open(id) catch problem { @banner = "That case can't be opened: {problem.message}." }
    }
    else => {}
  }
}

// The number is short enough to pass on to a friend.
pub fn App.unused_id(edit self, level: Level) -> CaseId {
  var id = CaseId { level, number: @dice.between(1, 9999) }
  while @shelf.has(id) { id.number += 1 }
  id
}
