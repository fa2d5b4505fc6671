import system { FakeDisk }
import ./player { screen_on_resuming, smallest_screen, text_drawn }
import ./save_files { constable, write_save }

with Fs, Disk, FileInfo, FileControl = FakeDisk.new()

// The plan with nothing in its rooms, as its characters.
data Drawing { rows: List<List<Char>>, width: Int, height: Int }

fn drawn_at(columns: Int, rows: Int) -> Drawing {
  text = text_drawn((columns, rows), (edit frame) => draw(edit frame, (_, _, _) => []))
  Drawing {
    rows: text.lines().map(line => line.pad_end(columns).char_list()),
    width: (columns - 1) / 3,
    height: (rows - 1) / 3,
  }
}

// What's drawn between two rooms other than solid wall. That's nothing unless they're side by side.
fn Drawing.way_between(self, a: Room, b: Room) -> List<Char> {
  (first, second) = (min(Int(a), Int(b)), max(Int(a), Int(b)))
  (left, top) = (second % 3 * @width, second / 3 * @height)
  wall: List<Char> = if second - first == 3 {
    copy @rows[top][left + 1..left + @width]
  } else if second - first == 1 and left > 0 {
    @rows[top + 1..top + @height].map(row => row[left])
  } else {
    []
  }

  wall.filter(char => char is not '━' | '┃')
}

// These cover the plan at the desk and in the replay, on every size of screen.
fn every_size() -> List<Drawing> {
  var drawings = List<Drawing>()
  for columns in width_within(80)..=width_within(128) by 3 {
    for rows in 10..=25 { drawings.push(drawn_at(columns, rows)) }
  }

  drawings
}

test "at any size, whichever room is locked, the plan joins all the others" {
  for drawing in every_size() {
    for locked in Room.all {
      others = Room.all.filter(room => room != locked)
      var reached: List<Room> = [others[0]]
      while others.first_where(room => {
        not reached.has(room)
          and reached.any(from => not drawing.way_between(from, room).is_empty())
      }) is some(next) {
        reached.push(next)
      }

      expect others.filter(room => not reached.has(room)) == []
    }
  }
}

test "at any size, the plan has a gap in just those walls through which guests can overhear" {
  for drawing in every_size() {
    for a in Room.all {
      for b in Room.all {
        expect drawing.way_between(a, b).has(' ') == a.is_in_earshot_of(b)
      }
    }
  }
}

// What the plan has between the Orangery and the Kitchen, from the top of that wall to its foot.
fn kitchen_wall(screen: Str) -> Text {
  rows = screen.lines().map(line => line.char_list())
  foot = rows.find_where(row => row.has('┻')) else panic("no plan is shown")
  top = rows.find_last_where(row => row.has('╋')) else panic("no plan is shown")
  column = rows[foot].find_last_where(char => char == '┻') else panic("the foot has a joint")
  rows[top + 1..foot].map(row => "{row[column]}").join("")
}

test "the plan and the replay show how Blythe got past the locked Dining Room to the Kitchen" {
  run_as_written()
  size = each(smallest_screen, (128, 36))
  write_save(constable(19), 3864850686, :up_to_quick_from, [
    `{"ask_time":["blythe",6]}`,
    `{"ask_time":["blythe",7]}`,
  ])
  opened = screen_on_resuming("jllll", size)
  expect opened.contains("12:10 am") and opened.contains("Stu ?") and opened.contains("Kit F")
  expect kitchen_wall(opened).replace("┃", "") == "░"

  replay = screen_on_resuming("aa1y ", size)
  expect replay.contains("WHAT REALLY HAPPENED") and kitchen_wall(replay).replace("┃", "") == "░"
}
