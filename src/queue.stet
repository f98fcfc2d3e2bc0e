// The frames that wait for rovers. With an age limit, it also keeps their epochs, and each rover's
// place in the one that it has begun.
must only panic explicitly

import ./backlog { Backlog, Batch, Capacity, still_has_batch }
import ./epochs { Epochs, Timing, rest_fits }
import ./followers { Followers, RoverId }
import ./frame { Frame }
import ./seat { StationId }

pub type Queue {
  pub readonly backlog: Backlog,
  pub readonly epochs: Epochs?,  // None if there's no age limit.
  pub readonly followers: Followers = Followers(),
}
  // Each rover that's partway through an epoch can still get all the rest of it, and nothing more.
  claim if @epochs is some(epochs) { has_every_rest(@backlog, epochs, @followers) }

spec fn has_every_rest(backlog: Backlog, epochs: Epochs, followers: Followers) -> Bool {
  epochs.describes(backlog)
    and (every _, wanted in followers.places { epochs.is_rest(wanted, backlog.end) })
    and every _, rest in followers.rests {
      backlog.has_batch(rest) and rest.end < backlog.end and epochs.is_rest(rest.start, rest.end)
    }
}

pub spec fn Queue.differs_only_in_followers(self, other: Queue) -> Bool {
  identical(@backlog, other.backlog) and identical(@epochs, other.epochs)
}

pub fn Queue.new(capacity: Capacity, timing: Timing?) -> Queue {
  Queue { backlog: Backlog(capacity), epochs: timing.map(Epochs.new) }
}

pub fn Queue.add(edit self, take frames: List<Frame>, station: StationId, now: MonotonicTime) {
  claim @backlog.history == old @backlog.history + frames
  claim if @epochs is some(epochs) {
    keeps_places(old @followers, @followers, epochs, old @backlog.end)
  }

  if edit @epochs is some(epochs) {
    add_in_epochs(edit @backlog, edit epochs, edit @followers, frames, station, now)
  } else {
    for found in take frames { @backlog.add(found) }
  }
}

// Whether each rover is where it was, unless it had come to `end` and a new epoch begins there.
pub spec fn keeps_places(before: Followers, after: Followers, epochs: Epochs, end: Int) -> Bool {
  every rover: RoverId {
    after.place_of(rover) == before.place_of(rover)
      or (before.place_of(rover) == end
        and after.place_of(rover) is none
        and epochs.is_first.get(end) == true)
  }
}

fn add_in_epochs(
  edit backlog: Backlog,
  edit epochs: Epochs,
  edit followers: Followers,
  take frames: List<Frame>,
  station: StationId,
  now: MonotonicTime,
) {
  proved require has_every_rest(backlog, epochs, followers)
  claim has_every_rest(backlog, epochs, followers)
  claim backlog.history == old backlog.history + frames
  claim keeps_places(old followers, followers, epochs, old backlog.end)

  for at, found in take frames {
    invariant has_every_rest(backlog, epochs, followers)
    invariant backlog.history == old backlog.history + (old frames)[..at]
    invariant keeps_places(old followers, followers, epochs, old backlog.end)
    invariant every rover: RoverId {
      (old followers).place_of(rover) is not some(place) or place <= old backlog.end
    }

    add_frame(edit backlog, edit epochs, edit followers, found, station, now)
  }

  epochs.trim(backlog)
}

fn add_frame(
  edit backlog: Backlog,
  edit epochs: Epochs,
  edit followers: Followers,
  take found: Frame,
  station: StationId,
  now: MonotonicTime,
) {
  proved require has_every_rest(backlog, epochs, followers)
  claim has_every_rest(backlog, epochs, followers)
  claim backlog.history == old backlog.history + [found]
  claim (old epochs.is_first).is_prefix_of(epochs.is_first)
  claim keeps_places(old followers, followers, epochs, old backlog.end)

  prove every _, wanted in followers.places { backlog.has_in_one_batch(wanted) } by {
    rest_fits(epochs, backlog, wanted)
  }

  if epochs.add(backlog, found, station, now) { followers.end_epoch(backlog) }
  spec before = backlog
  prove every _, rest in followers.rests { before.has_batch(rest) }
  backlog.add(found)
  prove every _, rest in followers.rests { backlog.has_batch(rest) } by {
    still_has_batch(before, backlog, rest)
  }
}

pub fn Queue.next_epoch(self, wanted: Size, now: MonotonicTime) -> Batch {
  epochs = @epochs else panic("there are no epochs without an age limit")
  epochs.next(@backlog, wanted, now)
}

pub fn Queue.rest_of_epoch(self, rover: RoverId) -> Batch? {
  epochs = try @epochs
  prove every _, wanted in @followers.places { @backlog.has_in_one_batch(wanted) } by {
    rest_fits(epochs, @backlog, wanted)
  }

  @followers.rest(@backlog, rover)
}

pub fn Queue.follow(edit self, rover: RoverId, wanted: Size) {
  @followers.follow(@backlog, rover, wanted)
}

pub fn Queue.leave(edit self, rover: RoverId) { @followers.leave(rover) }
