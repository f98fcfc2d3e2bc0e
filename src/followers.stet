// Keeps the rest of the epoch that each rover is partway through, however long the rover takes. The
// present epoch always fits in the backlog, so nothing is copied until an epoch ends.
must only panic explicitly

import ./backlog { Backlog, Batch }

// A rover is known by the number of its connection.
pub type RoverId = Size

pub type Followers {
  // The rovers that are in the present epoch, and the number of the next frame for each.
  pub readonly places: Map<RoverId, Size> = Map(),

  // What's left for the rovers that are in an earlier one.
  pub readonly rests: Map<RoverId, Batch> = Map(),
}
  claim every rover, _ in @places { not @rests.has(rover) }

// The number of the next frame of a rover's epoch, or none if it's between epochs.
pub spec fn Followers.place_of(self, rover: RoverId) -> Size? {
  @places.get(rover) else @rests.get(rover)?.start
}

pub fn Followers.new() -> Followers { Followers {} }

// Call this when a rover has taken all that has come of an epoch, up to frame number `wanted`.
pub fn Followers.follow(edit self, backlog: Backlog, rover: RoverId, wanted: Size) {
  @leave(rover)
  if wanted == backlog.end { @places[rover] = wanted }
}

pub fn Followers.leave(edit self, rover: RoverId) {
  @places.swap_remove(rover)
  @rests.swap_remove(rover)
}

// Call this just before the first frame of a new epoch is added to the backlog.
pub fn Followers.end_epoch(edit self, backlog: Backlog) {
  proved require every _, wanted in @places { backlog.has_in_one_batch(wanted) }
  claim @places.is_empty()
  claim every rover: RoverId {
    if (old @places).get(rover) is some(wanted) and wanted < backlog.end {
      @rests.get(rover) is some(rest)
        and backlog.has_batch(rest)
        and rest.start == wanted
        and rest.end == backlog.end
    } else {
      @rests.get(rover) == (old @rests).get(rover)
    }
  }

  for rover, wanted in @places {
    if wanted < backlog.end { @rests[rover] = backlog.all_from(wanted) }
  }

  @places.clear()
}

// Returns all that has come of a rover's epoch since it last took any, or none if it has finished.
pub fn Followers.rest(self, backlog: Backlog, rover: RoverId) -> Batch? {
  proved require if @places.get(rover) is some(wanted) { backlog.has_in_one_batch(wanted) }
  claim if @places.get(rover) is some(wanted) {
    result is some(rest)
      and backlog.has_batch(rest)
      and rest.start == wanted
      and rest.end == backlog.end
  } else {
    result == @rests.get(rover)
  }

  if @places.get(rover) is some(wanted) { backlog.all_from(wanted) } else { @rests.get(rover) }
}
