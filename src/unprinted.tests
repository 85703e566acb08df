import sim
import tasks

port Printed {
  line(text: Str)
}

with Unprinted = NoticeQueue()

// Runs the scene beside a printer that takes an hour for each notice, and returns what it printed.
fn printed_slowly(scene: fn()) -> List<Text> {
  with_printer(text => {
    _ = tasks.sleep(1h)
    Printed.line(text)
  }, scene)

  Printed.line.calls.map(call => call.args.text)
}

test "a stalled printer holds nothing up, and only an outdated report is replaced" {
  printed = printed_slowly(() => {
    queue(:interim("a"))
    _ = tasks.sleep(1m)
    for text in ["b", "c"] { queue(:interim(text)) }
    for text in ["d", "d"] { queue(:lasting(text)) }
    for number in 0..=5000 { queue(:interim("{number}")) }
    queue(:lasting("e"))
    expect Printed.line never called
  })

  expect printed == ["a", "c", "d", "d", "5000", "e"]
}

test "once the queue is full, the next notice waits for room and none is lost" {
  sim.set_max_delay(0ms)
  printed = printed_slowly(
    () => for number in 0..1100 {
      queue(:lasting("{number}"))
      expect Printed.line.calls.size == max(number - 999, 0)
    }
  )

  expect printed == List.filled_by(1100, number => "{number}")
}

test "a cancel stops the work, and what it queued is still printed" {
  printed = tasks.limit_waits(1m, () => printed_slowly(() => {
    for text in ["a", "b"] { queue(:lasting(text)) }
    expect tasks.sleep(forever) is not :woke
    _ = tasks.uncanceled(forever, () => tasks.sleep(3h))
    queue(:lasting("c"))
  }))

  expect printed == ["a", "b", "c"]
}
