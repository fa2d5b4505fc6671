import random
import ./level { Level }
import ./sample { sample_case }
import ./simulation

test "an honest guest tells what they saw and overheard" {
  heard = Earshot { slot: 1, listener: :dacre, from: :drawing, source: :library }
  expect story(sample_case(), :dacre, 1, 0)
    == [:company(1, :drawing, [:blythe, :dacre, :ellis]), :voices(heard, [:crane, :vane])]
}

test "the murder can be heard next door, and after it there's silence" {
  heard = Earshot { slot: 3, listener: :dacre, from: :hall, source: :study }
  expect story(sample_case(), :dacre, 3, 0).last() == some(:cry(heard))
  expect story(sample_case(), :crane, 4, 0) == [:company(4, :library, [:crane, :ellis])]
}

test "an innocent liar comes clean, and adds what they overheard" {
  heard = Earshot { slot: 3, listener: :blythe, from: :orangery, source: :hall }
  expect story(sample_case(), :blythe, 3, 0) == [:company(3, :music, [:blythe])]
  expect story(sample_case(), :blythe, 3, 1)
    == [:company(3, :orangery, [:ashby, :blythe]), :voices(heard, [:crane, :dacre])]
}

test "the killer lies twice, and then says nothing" {
  expect story(sample_case(), :frost, 3, 0) == [:company(3, :library, [:frost])]
  expect story(sample_case(), :frost, 3, 1) == [:company(3, :billiard, [:frost])]
  expect story(sample_case(), :frost, 3, 2) == []
}

test "a room holds traces, and a servant only notes it when it's empty" {
  expect clues(sample_case(), :billiard) == [:trace(5, :billiard, :ashby)]
  expect clues(sample_case(), :library) == [:company(3, :library, [])]
}

test "a search bears out a true confession, and breaks the killer's" {
  case = sample_case()
  expect case.lies.map(lie => follow_up(case, lie))
    == [none, none, some(:trace(3, :kitchen, :ellis)), some(:company(3, :billiard, []))]
}

test "nobody's story contradicts itself or the surgeon" (seed: Int, level: Level, guest: Guest) {
  var rng = random.new(seed)
  case = simulation.simulate_case(edit rng, level)
  for times_caught in 0..3 {
    var told: List<Fact> = [surgeon_report(case)]
    for slot in 0..house.slot_count { told += story(case, guest, slot, times_caught) }
    expect not told.any(a => told.any(b => facts.clash(a, b)))
  }
}
