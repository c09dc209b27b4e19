// What the dispatcher makes of the past, once a fast clock has been put right.
import bytes
import random
import ./dispatcher { Dispatcher, Round }
import ./samples { minute }
import ./yard { line, opening, Yard }

// Either clock is so fast that all it records is later than the restart. The states are compared
// too, with the trucks emptied, so a time that isn't set back shows even if nothing is said of it.
test "once the clock is put right, it makes no difference how fast it was" (seed: u64) {
  days = [300, 1000].map(fast_by => {
    var rng = random.new(seed), dispatcher = Dispatcher(), books = Yard {}
    var said = "", state = List<u8>()
    restart = 1 + rng.below(200)
    for now in 0..restart + 60 {
      clock = if now < restart { now + fast_by } else { now }
      var round = Round { now: minute(clock), load_time: 5m }
      if now == restart {
        dispatcher.trust_clock(edit round)
        var emptied = copy dispatcher, other = copy round
        emptied.run(books.loads.keys().map(load => line("dumped", "'load':{load}")), edit other)
        state = bytes.encode(emptied)
      }

      dispatcher.run([if now == 0 { opening() } else { books.any_report(edit rng) }], edit round)
      for notice in round.notices {
        books.follow(notice)
        if now >= restart { said += notice.line(1, round.now) }
      }
    }

    (said, state)
  })

  expect days[0] == days[1]
}
