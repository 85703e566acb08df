// Holds the notices that the signals lead to until they're printed, so that a stalled standard
// error doesn't hold up the next change.
import ./side_task
import ./wakeups

// Memory mustn't grow with periods, and no period's report may be dropped, so signals wait for
// room.
const capacity = 1000

pub type Notice =
  | interim(Text)  // A report so far, which a later one makes out of date.
  | lasting(Text)

fn Notice.text(self) -> Text {
  match self {
    :interim(text) | :lasting(text) => text
  }
}

pub shared port Unprinted = NoticeQueue { add, take_oldest, close, is_full, is_idle }

pub type NoticeQueue { notices: Deque<Notice> = Deque(), is_closed: Bool = false }

pub fn NoticeQueue.new() -> NoticeQueue { NoticeQueue {} }

pub fn NoticeQueue.add(edit self, take notice: Notice) {
  // This keeps a monitor that asks for reports from using up the room for changes.
  if notice is :interim(_) and @notices.last() is some(:interim(_)) { _ = @notices.pop_back() }
  @notices.push_back(notice)
  wakeups.notices.wake_all()
}

pub fn NoticeQueue.take_oldest(edit self) -> Notice? {
  wakeups.notices.wake_all()
  @notices.pop_front()
}

pub fn NoticeQueue.close(edit self) {
  @is_closed = true
  wakeups.notices.wake_all()
}

pub fn NoticeQueue.is_full(self) -> Bool { @notices.size >= capacity }

pub fn NoticeQueue.is_idle(self) -> Bool { @notices.is_empty() and not @is_closed }

// Queues a notice, and then waits for room for the next. A cancel ends only the wait.
pub fn queue(take notice: Notice) {
  Unprinted.add(notice)
  _ = wakeups.notices.wait_until(() => not Unprinted.is_full())
}

fn print_until_closed(print: fn(Str)) {
  while wakeups.notices.wait_until(() => not Unprinted.is_idle())
      and Unprinted.take_oldest() is some(notice) {
    print(notice.text())
  }
}

// Runs `work`, and returns its result once each notice that it queued has been printed, in order.
// A cancel only reaches `work`.
pub fn with_printer<R: Owned>(print: concurrent fn(Str), work: fn() -> R) -> R {
  side_task.run(work, () => Unprinted.close(), () => print_until_closed(print))
}
