const top = 1 << 32

// Judges five minutes on a link that carried a million bytes in the five before.
fn judged(megabits: Int, width: Width, from: u64, to: u64, uptime: Size?) -> (Event, u64) {
  interval = Counter { speed: megabits * 1_000_000, width }.judge_pair(
    Reading { time: 1000, count: from, uptime: 5000 },
    Reading { time: 1300, count: to, uptime },
    Pace { bytes: 1_000_000, seconds: 300 },
  )
  (interval.event, interval.bytes)
}

test judged {
  100, 64, 500, 500, none                     => (:rise, 0)
  100, 64, 0, 3_750_000_000, none             => (:rise, 3_750_000_000)
  100, 64, 0, 4_000_000_000, none             => (:jump, 0)
  100, 64, 9_000_000_000, 70, none            => (:reset, 70)
  100, 64, 9_000_000_000, 70, 5300            => (:reset, 70)
  100, 64, 9_000_000_000, 8_000_000_000, none => (:reset, 0)
  100, 64, 0xffff_ffff_ffff_ffff, 9, none     => (:wrap, 10)

  // The uptime shows a reset even if the counter has passed its old value. Only the rise counts.
  100, 64, 500, 900, 300                      => (:reset, 400)
  100, 64, 500, 900, 301                      => (:reset, 400)
  100, 64, 500, 500, 10                       => (:reset, 0)
  100, 64, 9_000_000_000, 9_000_000_070, 10   => (:reset, 70)
  100, 64, 500, 4_000_000_000, 10             => (:reset, 0)

  100, 32, top - 1_000_000, 250_000, none     => (:wrap, 1_250_000)
  100, 32, top - 1_000_000, 250_001, none     => (:unclear_fall, 250_001)
  100, 32, 2_000_000_000, 70, none            => (:unclear_fall, 70)
  100, 32, 2_000_000_000, 70, 20              => (:reset, 70)
  1000, 32, 500, 900, 5300                    => (:hidden_wraps, 400)

  // An uptime that runs on doesn't rule out a reset.
  100, 32, top - 1_000_000, 250_000, 5300     => (:wrap, 1_250_000)
  100, 32, top - 1_000_000, 250_001, 5300     => (:unclear_fall, 250_001)
  100, 32, 2_000_000_000, 70, 5300            => (:unclear_fall, 70)
  1000, 32, 2_000_000_000, 70, 5300           => (:unclear_fall, 70)
}
