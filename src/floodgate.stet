// Slows a flood of news from the loom, by holding back `join`, `start` and `match`. All its other
// news follows from those, so nobody's move is delayed.
import ./loom { Loom }
import ./protocol { Command }

// Once the loom has sent everyone this many bytes in a second, those commands wait for a later one.
pub const news_per_second = 8 << 10

pub data Request { name: Text, command: Command, seed: u64 }

pub type Floodgate {
  // The loom's bytes to everyone in this second. Counting private text could betray a motif.
  news_size: Size = 0,
  held: Frozen<List<Request>> = Frozen.of([]),  // The commands that are waiting, oldest first.
}
  claim every request in @held { request.command is :join | :start | :start_match(_) }

pub spec fn Floodgate.holds_no_weavers_join(self, loom: Loom) -> Bool {
  every request in @held {
    not (request.command is :join and loom.has_seated(request.name))
  }
}

pub fn Floodgate.new() -> Floodgate { Floodgate {} }

pub fn Floodgate.count_news(edit self, size: Size) { @news_size += size }

pub fn Floodgate.begin_second(edit self) { @news_size = 0 }

pub fn Floodgate.is_holding(self, name: Str) -> Bool { @held.any(request => request.name == name) }

// Returns false, and keeps nothing, if the request may run now.
pub fn Floodgate.try_hold(edit self, request: Request, loom: Loom) -> Bool {
  if not @must_wait(request, loom) { return false }
  @held.edit_value(requests => requests.push(request))
  true
}

// Returns the oldest request that no longer has to wait.
pub fn Floodgate.release_next(edit self, loom: Loom) -> Request? {
  claim if result is some(request) { request.command is :join | :start | :start_match(_) }
  claim if result is none { @holds_no_weavers_join(loom) }

  at = try @held.find_where(request => not @must_wait(request, loom))
  @held.edit_value(requests => requests.remove(at))
}

pub fn Floodgate.drop_requests(edit self, name: Str) {
  @held.edit_value(requests => requests.retain(request => request.name != name))
}

fn Floodgate.must_wait(self, request: Request, loom: Loom) -> Bool {
  Request { name, command, .. } = request
  if @news_size < news_per_second { return false }

  // A weaver waits only to cut a break short. Their pace limits their joins, and they can't
  // reconnect to get round it.
  if loom.keeps_seat_for(name) {
    return command is :start and loom.is_between_panels(name) and loom.is_in_line(name)
  }

  command is :join | :start | :start_match(_)
}
