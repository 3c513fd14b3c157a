// Terms for the invariants in loss.stet.
part of loss

// The cause at this position is one of the ids, or led to one that's been found.
spec fn Loss.is_wanted(self, at: Int, ids: [Id], found: Set<Int>) -> Bool {
  require 0 <= at < @causes.size

  ids.has(@causes[at].id) or any later in found {
    0 <= later < @causes.size and @causes[later].caused_by.has(@causes[at].id)
  }
}

spec fn Loss.is_found_or_waiting(self, id: Id, found: Set<Int>, waiting: [Int]) -> Bool {
  @positions.get(id) is some(at) and (found.has(at) or waiting.has(at))
}
