import ./player { text_drawn }

// The plan with nothing in its rooms, as its characters.
data Drawing { rows: List<List<Char>>, width: Int, height: Int }

fn drawn_at(columns: Int, rows: Int) -> Drawing {
  text = text_drawn((columns, rows), (edit frame) => draw(edit frame, (_, _, _) => []))
  Drawing {
    rows: text.lines().map(line => line.pad_end(columns).char_list()),
    width: (columns - 1) / 3,
    height: (rows - 1) / 3,
  }
}

// What's drawn between two rooms other than solid wall. That's nothing unless they're side by side.
fn Drawing.way_between(self, a: Room, b: Room) -> List<Char> {
  (first, second) = (min(Int(a), Int(b)), max(Int(a), Int(b)))
  (left, top) = (second % 3 * @width, second / 3 * @height)
  wall: List<Char> = if second - first == 3 {
    copy @rows[top][left + 1..left + @width]
  } else if second - first == 1 and left > 0 {
    @rows[top + 1..top + @height].map(row => row[left])
  } else {
    []
  }

  wall.filter(char => char is not '━' | '┃')
}

// These cover the plan at the desk and in the replay, on every size of screen.
fn every_size() -> List<Drawing> {
  var drawings = List<Drawing>()
  for columns in width_within(80)..=width_within(128) by 3 {
    for rows in 10..=25 { drawings.push(drawn_at(columns, rows)) }
  }

  drawings
}

test "at any size, whichever room is locked, the plan joins all the others" {
  for drawing in every_size() {
    for locked in Room.all {
      others = Room.all.filter(room => room != locked)
      var reached: List<Room> = [others[0]]
      while others.first_where(room => {
        not reached.has(room)
          and reached.any(from => not drawing.way_between(from, room).is_empty())
      }) is some(next) {
        reached.push(next)
      }

      expect others.filter(room => not reached.has(room)) == []
    }
  }
}

test "at any size, the plan has a gap in just those walls through which guests can overhear" {
  for drawing in every_size() {
    for a in Room.all {
      for b in Room.all { expect drawing.way_between(a, b).has(' ') == a.adjoins(b) }
    }
  }
}
