// The notices that are waiting for one connection to send them.
import shared_state { Queue, Visitor }
import ./protocol { Notice }

// How many bytes of traffic may wait for one device. A message counts for more than its payload, so
// that empty ones can't pile up.
const max_backlog = 256 << 10
const message_overhead = 64

pub type Outbox { notices: Queue<Notice> = Queue(), backlog: Size = 0 }

pub fn Outbox.new() -> Outbox { Outbox {} }

pub fn Outbox.visit(edit self, edit visitor: Visitor) { @notices.visit(edit visitor) }

pub fn Outbox.is_empty(self) -> Bool { @notices.is_empty() }

// Only traffic is limited, so there's always room for any other notice.
pub fn Outbox.has_room_for(self, payload: Str) -> Bool {
  @backlog + cost_of(payload) <= max_backlog
}

pub fn Outbox.push(edit self, take notice: Notice) {
  if notice is :traffic(_, payload) { @backlog += cost_of(payload) }
  @notices.push_back(notice)
}

// They're in the order that they were added.
pub fn Outbox.take_all(edit self) -> List<Notice> {
  @backlog = 0
  var taken = List<Notice>()
  while @notices.pop_front() is some(notice) { taken.push(notice) }
  taken
}

fn cost_of(payload: Str) -> Int { payload.size + message_overhead }
