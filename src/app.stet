// Which screen is showing, and how one leads to the next.
import extra/tui { Key }
import ./dealer { CaseId }
import ./desk { Desk }
import ./inquiry { Inquiry }
import ./finale { Finale }

pub type Screen = desk(Desk) | finale(Finale)

pub data App { screen: Screen }

pub fn App.new(id: CaseId) -> App {
  App { screen: :desk(Desk.new(id, Inquiry.new(dealer.deal(id)))) }
}

pub fn App.press(edit self, key: Key) {
  match edit @screen {
    :desk(current) => {
      current.press(key)
      if current.accused is some(accused) {
        @screen = :finale(Finale { night: current.night, accused })
      }
    }
    :finale(ending) => ending.press(key)
  }
}
