// Keeps the rest of the epoch that each rover is partway through, however long the rover takes. The
// present epoch always fits in the backlog, so nothing is copied until an epoch ends.
must only panic explicitly

import ./backlog { Backlog, Batch }

// A rover is known by the number of its connection.
pub type RoverId = Size

pub type Followers {
  // The rovers that are in the present epoch, and the number of the next frame for each.
  places: Map<RoverId, Size> = Map(),

  // What's left for the rovers that are in an earlier one.
  rests: Map<RoverId, Batch> = Map(),
}

pub fn Followers.new() -> Followers { Followers {} }

// Call this when a rover has taken all that has come of an epoch, up to frame number `wanted`.
pub fn Followers.follow(edit self, backlog: Backlog, rover: RoverId, wanted: Size) {
  @leave(rover)
  if wanted == backlog.end { @places[rover] = wanted }
}

pub fn Followers.leave(edit self, rover: RoverId) {
  @places.swap_remove(rover)
  @rests.swap_remove(rover)
}

// Call this just before the first frame of a new epoch is added to the backlog.
pub fn Followers.end_epoch(edit self, backlog: Backlog) {
  for rover, wanted in @places {
    if wanted < backlog.end { @rests[rover] = backlog.batch_from(wanted) }
  }

  @places.clear()
}

// Returns all that has come of a rover's epoch since it last took any, or none if it has finished.
pub fn Followers.rest(self, backlog: Backlog, rover: RoverId) -> Batch? {
  if @places.get(rover) is some(wanted) { backlog.batch_from(wanted) } else { @rests.get(rover) }
}
