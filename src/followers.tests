import ./frame
import ./samples { numbered }

fn add_frames(edit backlog: Backlog, count: Int) {
  for _ in 0..count {
    :whole(found) = frame.read(numbered(backlog.end, 1024)) else panic("not a frame")
    backlog.add(found)
  }
}

fn batch_of(start: Size, end: Size) -> Batch {
  Batch {
    start,
    end,
    bytes: List.filled_by(end - start, at => numbered(start + at, 1024)).join([]),
  }
}

test "each rover gets the rest of its epoch, even after the backlog has dropped it" {
  var backlog = Backlog(4096), followers = Followers()
  for rover in 1..=4 {
    add_frames(edit backlog, 1)
    followers.follow(backlog, rover, rover)
  }

  expect followers.rest(backlog, 1) == batch_of(1, 4)
  expect followers.rest(backlog, 4) == batch_of(4, 4)

  for _ in 0..2 {
    followers.end_epoch(backlog)
    add_frames(edit backlog, 4)
  }

  for rover in 1..=3 { expect followers.rest(backlog, rover) == batch_of(rover, 4) }
  expect followers.rest(backlog, 4) is none
}

test "nothing is kept for a rover that has taken the rest, or has left" {
  var backlog = Backlog(4096), followers = Followers()
  for rover in 1..=2 { followers.follow(backlog, rover, 0) }
  add_frames(edit backlog, 2)
  followers.end_epoch(backlog)
  add_frames(edit backlog, 1)
  followers.follow(backlog, 3, 3)

  followers.follow(backlog, 1, 2)
  for rover in 2..=3 { followers.leave(rover) }
  expect followers.places.is_empty() and followers.rests.is_empty()
}
