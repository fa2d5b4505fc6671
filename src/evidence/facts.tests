const alone_in_library: Fact = :company(2, :library, [:ashby])
const surgeon: Fact = :body(:study, 3, 5)

test "nobody is in two rooms at once" {
  expect clash(alone_in_library, :company(2, :hall, [:ashby, :crane]))
  expect clash(alone_in_library, :trace(2, :kitchen, :ashby))
  expect not clash(alone_in_library, :trace(3, :kitchen, :ashby))
  expect not clash(alone_in_library, :trace(2, :library, :ashby))
}

test "people in one room see each other" {
  expect clash(alone_in_library, :company(2, :library, [:blythe]))
  expect clash(alone_in_library, :company(2, :library, []))
  expect clash(alone_in_library, :trace(2, :library, :frost))
  expect not clash(alone_in_library, :company(2, :study, [:blythe]))
  expect not clash(:company(2, :hall, [:ashby, :crane]), :company(2, :hall, [:crane, :ashby]))
}

test "what's overheard places both the listener and the voices" {
  heard = Earshot { slot: 2, listener: :dacre, from: :study, source: :library }
  expect clash(alone_in_library, :voices(heard, [:ashby, :ellis]))
  expect clash(:company(2, :study, [:frost]), :voices(heard, [:ashby]))
  expect not clash(alone_in_library, :voices(heard, [:ashby]))
}

test "the dead don't walk, and a body can't be overlooked" {
  expect not clash(surgeon, :company(4, :hall, [:crane, :vane]))
  expect clash(surgeon, :company(5, :hall, [:crane, :vane]))
  expect clash(surgeon, :company(6, :study, [:crane, :vane]))
  expect clash(surgeon, :company(6, :study, [:crane]))
  expect not clash(surgeon, :company(4, :study, [:crane]))
}

test "a cry fixes the time and the place" {
  heard = Earshot { slot: 4, listener: :dacre, from: :hall, source: :study }
  expect not clash(surgeon, :cry(heard))
  expect clash(surgeon, :cry(Earshot { ..heard, slot: 2 }))
  expect clash(surgeon, :cry(Earshot { ..heard, source: :dining }))
}

test "the order of a pair doesn't matter" (a: Fact, b: Fact) { expect clash(a, b) == clash(b, a) }
