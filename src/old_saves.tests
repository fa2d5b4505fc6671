// Saves that earlier versions wrote.
import crc
import random
import system { FakeDisk }
import ./dealer { CaseId }
import ./desk { Desk }
import ./dialogue
import ./evidence/cast { Person, guests }
import ./evidence/house { Room }
import ./evidence/moves { Move }
import ./inquiry { Inquiry }
import ./level { Level }
import ./player { screen_of, screen_on_resuming }
import ./sample { draw_move, old_clock }
import ./save_files { constable, write_save }
import ./saves { Saved, Shelf }

with Fs, Disk, FileInfo, FileControl = FakeDisk.new()

// The fingerprints of what numbers 1 to 30 dealt before the weapon counted.
table dealt_before_the_weapon(level: Level) -> List<u32> {
  :constable      => [
    1590943093, 465991529, 155876476, 258983546, 2875463819, 1107177351, 2407229700,
    1971971506, 4038026654, 2266601448, 801539861, 885587469, 117117130, 2277704699,
    2710049369, 946120668, 3164688341, 3867328520, 2005958899, 4086354944, 324620819,
    729274842, 2552836041, 2946939690, 4070435623, 1662726579, 3931373243, 1280779187,
    1312976744, 4154066251,
  ]
  :inspector      => [
    391238013, 1258593754, 2470264153, 1201243222, 2338818170, 2139032162, 3202635972,
    2308987415, 2724687840, 2600199628, 2162165405, 3636803263, 1089807822, 2481151862,
    959011484, 2897939070, 2113320523, 3661402996, 3652279805, 1347486327, 3420013692,
    3577535281, 1285549310, 2051485412, 2757291282, 2446222721, 1047621614, 1946308340,
    1207634743, 784698664,
  ]
  :superintendent => [
    2177570826, 3349201789, 3438800472, 1188884123, 2660827936, 1871248717, 3234501230,
    1192936511, 816636903, 390041883, 2342473392, 1174766911, 703328140, 1656911833,
    1320412806, 2968635079, 3515415366, 3463970050, 4265595958, 2911763747, 1876227974,
    1863261806, 2425131031, 1716144499, 2878138937, 2886887396, 2368413346, 4150337711,
    1828182660, 1730998799,
  ]
}

// The fingerprints of what numbers 1 to 30 dealt before there were dossiers.
table dealt_before_dossiers(level: Level) -> List<u32> {
  :constable      => [
    2739712573, 1176202562, 4097622843, 1413185967, 3347490358, 141656299, 3384289482, 2137505541,
    1820421789, 2854671833, 4261491625, 1944788788, 117117130, 256135234, 4114527317, 946120668,
    100533158, 3929258565, 3930330924, 1088866579, 240694405, 267293488, 2552836041, 3869508862,
    3116627614, 3432731055, 1783652583, 3734829462, 3343073918, 2449769290,
  ]
  :inspector      => [
    1375860391, 1258593754, 3691240467, 609426241, 1242165342, 2139032162, 3202635972, 4078792855,
    2148144771, 3285846112, 2178736368, 1221181470, 3763285562, 3033583274, 2366776397,
    2890044666, 3584904430, 2971775573, 601220552, 840412397, 3148068250, 3577535281, 2093080185,
    355613241, 4056752724, 1597452979, 1047621614, 3725285031, 3994180946, 1553456127,
  ]
  :superintendent => [
    782388875, 3349201789, 1063654756, 3025990843, 2660827936, 2719825195, 1213959655, 2707881504,
    4184247193, 390041883, 212556546, 1339936716, 2772470085, 390159103, 1577957969, 1638534237,
    3299968799, 3878347686, 150917557, 2911763747, 872192515, 743858803, 3732522279, 2191872144,
    4279280319, 4155528527, 3519294871, 481391547, 2706794864, 2363955842,
  ]
}

// The fingerprints of what numbers 1 to 30 dealt before a ✓ counted.
table dealt_before_claims_counted(level: Level) -> List<u32> {
  :constable      => [
    3358446238, 1750993427, 2564778307, 2602760640, 3542900552, 1345795064, 3595270354,
    1720703079, 362583075, 4144767414, 2045693406, 2795088463, 942781451, 764953742, 147791387,
    346095004, 3952757101, 1749907691, 3864850686, 1380939525, 3920384996, 2455346570, 3569369574,
    619295848, 795195480, 2658411440, 1966890541, 3272594402, 1848606762, 188653740,
  ]
  :inspector      => [
    1875422737, 90026146, 3066620709, 441962637, 1521028364, 1063684625, 2738593465, 2730412341,
    2578604061, 2277738392, 3729585472, 2793078671, 197631947, 900279736, 1993058000, 1918436539,
    1926398260, 931838146, 1434611655, 400636377, 953406175, 2254295704, 4065033888, 3649307847,
    3481052653, 4139026350, 2282280905, 1166100224, 3660412977, 512169756,
  ]
  :superintendent => [
    69264741, 4003636716, 2260351883, 2350359677, 2872154922, 232964185, 2411461441, 4136955655,
    103935851, 470056363, 2847968131, 3698293170, 2400434959, 1214444546, 3310650104, 297295055,
    3291473676, 2820331750, 1670017651, 3846552443, 2848129862, 3021565983, 527232809, 2807951873,
    2628700025, 2582705612, 3839707868, 1846882635, 1679835567, 1080354299,
  ]
}

test "the evenings that the first thirty numbers dealt in earlier versions are still found" {
  set_time_limit(120s)
  level = each(Level.all)
  (fingerprints, has_grudges) = each(
    (dealt_before_the_weapon(level), false),
    (dealt_before_dossiers(level), false),
    (dealt_before_claims_counted(level), true),
  )
  for at, wanted in fingerprints {
    saved = Saved { id: CaseId { level, number: at + 1 }, fingerprint: wanted, moves: [] }
    night = saved.restore()
    expect Saved.of(saved.id, night) == Saved { ..saved, quick_from: 0 }
    expect night.case.has_grudges_to_find() == has_grudges
  }
}

test "a save of a case that its number no longer deals still opens" {
  id = CaseId { level: :superintendent, number: 55 }
  write_save(id, 1174164834, :up_to_moves, [
    `{"ask_time":["crane",6]}`,
    `{"ask_time":["ellis",6]}`,
    `{"challenge":[2,1]}`,
    `{"challenge":[1,2]}`,
  ])
  night = Shelf.load("saves").open(id)
  expect night.case != dealer.deal(id) and Saved.of(id, night).fingerprint == 1174164834
  expect night.minutes == 30 and night.caught == [(:ellis, 6)]
}

test "a file that an earlier version wrote, with every kind of move, still opens" {
  id = CaseId { level: :inspector, number: 59 }
  write_save(id, 1597171998, :up_to_moves, [
    `{"ask_time":["blythe",2]}`,
    `{"ask_time":["crane",3]}`,
    `{"search":"music"}`,
    `{"search":"billiard"}`,
    `{"challenge":[1,4]}`,
    `{"ask_about":["dacre","vane"]}`,
  ])
  night = Shelf.load("saves").open(id)
  expect night.minutes == 60 and night.notebook.notes.size == 10 and night.caught == [(:blythe, 2)]
}

// The checksums are of what the last version without dossiers showed. Only the briefing's time for
// going back is new, and its line on the baize door, for which the gap above the keys made way.
test "an old save has its old briefing, and its old words for every search and every person" {
  (level, wanted, words_sum, briefing_sum) = each(
    (Level.constable, u32(1176202562), 4229609465, 566066246),
    (Level.inspector, u32(1258593754), 4241022395, 2675191175),
    (Level.superintendent, u32(3349201789), 342687473, 4129879127),
  )
  id = CaseId { level, number: 2 }
  fresh = Saved { id, fingerprint: wanted, moves: [] }.restore()
  var words = "", asked = Room.all.map(room => Move.search(room))
  for guest in guests {
    asked += Person.all.map(person => Move.ask_about(guest, person))
  }

  for move in asked {
    var night = copy fresh
    _ = night.play(move)
    words.add("{dialogue.script(night, 0)}")
  }

  expect Int(crc.crc32(0, words)) == words_sum
  var briefing = screen_of(Desk.new(id, fresh))
  for (now, before) in [
    (", 5 on going back for a new clue", ""),
    ("  ░: a baize door. People pass through, but nothing is overheard through it.\n", ""),
    ("  Arrows", "\n  Arrows"),
  ] {
    expect briefing.contains(now)
    briefing = briefing.replace(now, before)
  }

  expect Int(crc.crc32(0, briefing)) == briefing_sum
}

test "a case saved before the grudges were a puzzle plays on as it did" {
  run_as_written()
  write_save(constable(2), 1176202562, :up_to_moves, [`{"ask_about":["ashby","vane"]}`])
  opened = screen_on_resuming("[[")
  expect opened.contains("12:10 am") and opened.contains("“He owned my house, and he had given me")
  expect screen_on_resuming("m").contains("no grudges to find")

  expect screen_on_resuming("pb").contains("Fine woman")
  resumed = screen_on_resuming("")
  expect resumed.contains("12:20 am") and resumed.contains("Fine woman")
  expect not resumed.contains("Word in the mess") and screen_on_resuming("m").contains("no grudges")
  expect screen_on_resuming("aby").contains("You accuse Mrs Blythe.")
}

test "an earlier version's save keeps the time that it spent going back, and is quick from then on" {
  run_as_written()
  id = CaseId { level: :inspector, number: 59 }
  write_save(id, 1597171998, :up_to_pencil, [
    `{"ask_time":["blythe",2]}`,
    `{"ask_time":["crane",3]}`,
    `{"search":"music"}`,
    `{"search":"billiard"}`,
    `{"search":"study"}`,
    `{"challenge":[1,4]}`,
    `{"search":"study"}`,
  ])

  // Each move is made by a game of its own, so the clock has to outlast being saved again.
  var left_at = 80
  for (move, minutes) in [
    (Move.challenge(2, 7), 90),
    (:search(:study), 95),
    (:search(:study), 95),
  ] {
    var shelf = Shelf.load("saves")
    var night = shelf.open(id)
    expect night.minutes == left_at

    _ = night.play(move)
    expect night.minutes == minutes
    shelf.put(Saved.of(id, night))
    shelf.flush()
    left_at = minutes
  }
}

test "any night that was begun on the old clock comes back at the time that it was left" (
  id: CaseId,
  seed: Int,
) {
  set_time_limit(120s)
  var rng = random.new(seed), begun = Inquiry.new(dealer.deal(id), going_back: :always_slow)
  for _ in 0..rng.below(120) {
    _ = begun.play(draw_move(edit rng, begun)) catch :too_late { break }
  }

  var night = Saved.of(id, begun).restore()
  expect night.history == begun.history and night.minutes == old_clock(begun.history)

  for _ in 0..40 {
    _ = night.play(draw_move(edit rng, night)) catch :too_late { break }
  }

  restored = Saved.of(id, night).restore()
  expect restored.history == night.history and restored.minutes == night.minutes
}
