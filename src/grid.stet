// Draws a column of names under a row of headings, as the notebook, the page of grudges and the
// replay all do.
import extra/tui { Frame, Run, Style }
import ./evidence/cast { Person }
import ./paint { run }

pub const name_width = 16

// Each cell is padded or cut to its column.
pub data Row { name: List<Run>, cells: List<List<Run>>, cursor: Size? = none }

// The width at which this many columns fill the frame.
pub fn even_width(frame: Frame, count: Int) -> Size { (frame.columns - name_width) / count }

pub fn title(words: Str) -> List<Run> { [run(words, paint.bold(paint.gold))] }

pub fn name_of(person: Person) -> List<Run> {
  [run("{person.initial()} ", paint.person(person)), run(person.title)]
}

pub fn draw(edit frame: Frame, top: Int, cell_width: Size, headings: Row, rows: [Row]) {
  paint.band(edit frame, top, headings.runs(cell_width))
  for at, row in rows { frame.put_row(0, top + 1 + at, row.runs(cell_width)) }
}

fn Row.runs(self, cell_width: Size) -> List<Run> {
  var runs = paint.fit(@name, name_width)
  for column, cell in @cells {
    fitted = paint.fit(cell, cell_width)
    runs += if @cursor == column { fitted.map(piece => highlighted(piece)) } else { fitted }
  }

  runs
}

fn highlighted(piece: Run) -> Run { run(piece.text, Style { ..paint.gold, reverse: true }) }

test "cells are lined up under their headings, and the cursor's is highlighted" {
  var frame = Frame.new((26, 3))
  headings = Row { name: title("TITLE"), cells: [[run("one")], [run("two")]] }
  draw(edit frame, 0, even_width(frame, 2), headings, [
    Row { name: name_of(:ashby), cells: [[run("a")], [run("b")]], cursor: 0 },
    Row { name: name_of(:vane), cells: [[run("c")]] },
  ])
  expect frame.text() == """
    TITLE           one  two
    A Colonel Ashby a    b
    V Lord Vane     c
    """
  marked = frame.runs().flat_map(row => row.filter(piece => piece.style.reverse))
  expect marked.map(piece => Text(piece.text)).join("") == "a    "
}
