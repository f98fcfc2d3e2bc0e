// The state that all the connections share.
import tasks
import ./backlog { Backlog, Batch, Capacity }
import ./frame { Frame }

pub const frames_added = tasks.Notify.new()

pub shared port Hub = State { publish, end, batch_from }

pub type State { backlog: Backlog }

pub fn State.new(capacity: Capacity) -> State { State { backlog: Backlog(capacity) } }

pub fn State.publish(edit self, take frames: List<Frame>) {
  for found in take frames { @backlog.add(found) }
  frames_added.wake_all()
}

pub fn State.end(self) -> Size { @backlog.end() }

pub fn State.batch_from(self, wanted: Size) -> Batch { @backlog.batch_from(wanted) }
