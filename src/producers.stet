// Each input has a producer, which reads its lines into the queue.
import io
import ./notices { Notices, error_notice }
import ./outbox { Producer }
import ./plumbing { Input }
import ./reading { Lines }
import ./relay

// Queues each line of the input. Returns false if it couldn't be read, which doesn't stop the other
// producers.
pub fn produce(producer: Producer, input: Input, notices: Notices) -> Bool {
  // Each line that's read is queued once and unchanged, before the next is read.
  claim before relay.queue(owner, message) {
    owner == producer and last Lines.next returned some(line) and message == line
  }

  claim before relay.queue {
    after relay.queue returned _ { Lines.next called }
  }

  claim before Lines.next {
    after Lines.next returned some(_) { relay.queue called }
  }

  claim after Lines.next returned some(_) { relay.queue called }

  // It gives up on its input only if opening or reading that failed.
  claim before reading.open(opened) { identical(opened, input) }
  claim result or reading.open failed _ or Lines.next failed _

  // Only a cancel excuses an input that wasn't read to its end.
  claim result
    == (last Lines.next returned none
      or Lines.next failed io.Error { reason: :canceled, .. }
      or reading.open failed io.Error { reason: :canceled, .. })

  {
    var reader = reading.open(input)
    while reader.next() is some(line) { relay.queue(producer, line) }
  } catch e {
    if e is io.Error { reason: :canceled, .. } { return true }
    notices.print(error_notice("{e}"))
    return false
  }

  true
}
