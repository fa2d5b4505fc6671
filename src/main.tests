// These tests run the real main on a fake terminal. Time is simulated, so waiting takes no time.
import sockets { FakeSignals }
import system { FakeDisk, FakeEnv, FakeLog, FakeStdin, FakeStdout }
import tasks
import unix { FakeTerminal }
import ./evidence/moves { Move }

with Env = FakeEnv {
  vars: Map.of_pairs([("XDG_STATE_HOME", "/state")]),
  arguments: ["--case", "7"],
},
  Fs, Disk, FileInfo, FileControl = FakeDisk.new(),
  Log = FakeLog.new(),
  Signals = FakeSignals.new(),
  Stdin = FakeStdin { input: [], stays_open: true },
  Stdout, Console = FakeStdout.new(),
  Terminal = FakeTerminal.new()

fn saved_moves() -> List<List<Move>> { Shelf.load(saves_folder()).cases.map(saved => saved.moves) }

test "a case is saved, resumed from the menu, and forgotten once it's over" {
  // If a key were lost, the program would rightly keep running.
  run_as_written()
  Stdin.after(1s, "  s1qq")
  expect main() == 0 and Terminal.mode is :normal
  expect saved_moves() == [[:search(:library)]]

  Env.arguments = []
  Stdin.after(1s, "\rs2qq")
  expect main() == 0 and saved_moves() == [[:search(:library), :search(:study)]]

  Stdin.after(1s, "\raa1yqqq")
  expect main() == 0 and saved_moves().is_empty()
}

test "Ctrl-C saves, but isn't a success" {
  run_as_written()
  Stdin.after(1s, "  s1\x03")
  expect main() == 130 and saved_moves() == [[:search(:library)]]
}

test "SIGTERM saves, and the terminal is put back" {
  run_as_written()
  Stdin.after(900ms, "  s1")
  Signals.after(1s, :term)
  _ = main()
  expect Terminal.mode is :normal and Signals.exit_signal == :term
  expect saved_moves() == [[:search(:library)]]
}

test "a full disk is reported during play, and again at the end" {
  run_as_written()
  Fs.free_bytes = 0
  Stdin.after(1s, "  s1")
  Stdin.after(2s, "qq")
  expect main() == 1 and Stdout.out.contains("Not saved")
  expect Log.lines.any(line => line.contains("can't save your case"))
}

test "a save that fails is tried again, with no key pressed" {
  run_as_written()
  Fs.failing_syncs = 1
  Stdin.after(1s, "  s1")
  Stdin.after(3s, "qq")
  (code, saved_meanwhile) = tasks.all(
    () => main(),
    () => {
      _ = tasks.sleep(2s)
      saved_moves()
    },
  )

  expect code == 0 and Stdout.out.contains("Not saved")
  expect saved_meanwhile == [[:search(:library)]]
}

test "a damaged save isn't played over" {
  run_as_written()
  io.make_folders(saves_folder())
  io.save("{saves_folder()}/constable-7.json", "damaged")
  expect main() == 1 and Log.lines.any(line => line.contains("its file can't be read"))
}

test "it says so if there's no terminal" {
  run_as_written()
  Terminal.attached = false
  expect main() == 1 and Log.lines.any(line => line.contains("can't use the terminal"))
}

test "q quits from a terminal that's too small, and the other keys there make no move" {
  run_as_written()
  Env.arguments = ["--case", "1"]
  Stdin.after(1s, "  t")
  Terminal.after(2s, 79, 24)
  Stdin.after(3s, "jts1")
  Terminal.after(4s, 80, 24)
  Terminal.after(5s, 79, 24)
  Stdin.after(6s, "q")
  expect main() == 0 and Stdout.out.contains("80 by 24")
  expect saved_moves() == [[:ask_time(:ashby, 4)]]
}

test "without XDG_STATE_HOME, cases are saved under HOME" {
  run_as_written()
  Env.vars = Map.of_pairs([("HOME", "/home/player")])
  Env.arguments = ["--case", "1"]
  Stdin.after(1s, "  t\x03")
  expect main() == 130 and not Stdout.out.contains("Resume #1")
  expect io.list_names("/home/player/.local/state/manor") == ["constable-1.json"]

  Env.arguments = []
  Stdin.after(1s, "q")
  expect main() == 0 and Stdout.out.contains("Resume #1")
}

test "with neither variable set, it says that there's nowhere to save cases" {
  run_as_written()
  Env.vars = Map()
  expect main() == 1 and Log.lines.any(line => line.contains("there's nowhere to save cases"))
}

test "a case number or a level that doesn't exist is refused" {
  run_as_written()
  (option, value, complaint) = each(
    ("--case", "0", "--case must be at least 1"),
    ("--level", "sergeant", "constable, inspector, superintendent"),
  )
  Env.arguments = [option, value]
  expect main() == 2 and Log.lines.any(line => line.contains(complaint))
}
