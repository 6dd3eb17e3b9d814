// Lets several cores share work whose stages each have to see every batch in order.
//
// The workers take batches in turn, and each takes its own through all the stages, so that it stays
// in one core's cache. It's each stage's state that goes round, from one worker to the next.
import queue

// A queue for each worker, of the states of one stage or of what that worker has finished.
pub port Relay<T: Owned> {
  handle(worker: Int, take request: queue.Request<T>) -> queue.Response<T>
}

pub locked type Tray<T: Owned> { items: queue.Queue<T> }

pub Tray<T> is Relay<T> {
  fn handle(edit self, _worker: Int, take request: queue.Request<T>) -> queue.Response<T> {
    @items.handle(request)
  }
}

pub fn empty_trays<T: Owned>(workers: Size, capacity: Size) -> List<Tray<T>> {
  List.filled_by(workers, _ => Tray { items: queue.Queue<T>.new(capacity) })
}

// The first worker gets the state first.
pub fn trays<T: Owned>(workers: Size, take state: T) -> List<Tray<T>> {
  var all = empty_trays<T>(workers, 1)
  _ = all[0].items.handle(:put(state))
  all
}

pub data Worker { number: Size, count: Size } where number < count

// The work has been canceled, since some other part of it failed.
pub data Stopped {}

// Waits for a stage's state, uses it, and passes it to the next worker.
pub inline fn Worker.take_turn<T: Owned, R: Owned>(self, work: fn(edit T) -> R) -> R {
  var state = receive<T>(@number)
  result = work(edit state)
  send((@number + 1) % @count, state)
  result
}

pub fn send<T: Owned>(worker: Int, take item: T) fails Stopped {
  if not queue.put<T>(request => Relay<T>.handle(worker, request), item) { fail Stopped {} }
}

pub fn receive<T: Owned>(worker: Int) -> T fails Stopped {
  :ok(item) = queue.pop<T>(request => Relay<T>.handle(worker, request)) else fail Stopped {}
  item
}

// Returns none at once if there's nothing for this worker.
pub fn try_receive<T: Owned>(worker: Int) -> T? {
  :ok(item) = queue.try_pop<T>(request => Relay<T>.handle(worker, request)) else return none
  item
}

// Returns a stage's state, once the workers have all finished.
pub fn take_back<T: Owned>(workers: Size) -> T {
  for worker in 0..workers {
    if take try_receive<T>(worker) is some(state) { return state }
  }

  panic("every turn ends by passing the state on")
}
