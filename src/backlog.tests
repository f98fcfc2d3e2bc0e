import ./samples { numbered }

fn Backlog.add_bytes(edit self, bytes: [u8]) {
  :whole(found) = frame.read(bytes) else panic("not a frame")
  @add(found)
}

test "a backlog that's exactly full drops nothing, and then only its oldest frame" {
  frames = List.filled_by(4, number => numbered(number, 1024))
  var backlog = Backlog(4096)
  for bytes in frames { backlog.add_bytes(bytes) }
  expect backlog.batch_from(0) == Batch { start: 0, end: 4, bytes: frames.join([]) }

  backlog.add_bytes(numbered(4, 10))
  expect backlog.batch_from(0)
    == Batch { start: 1, end: 5, bytes: frames[1..].join([]) + numbered(4, 10) }
}

type FrameSize = Int where 10 <= it <= 1029
type Rover = Int where 0 <= it <= 2
type Step = add(FrameSize) | add_largest | send_to(Rover)

test "each rover gets what a queue of its own would give it" (steps: List<Step>) {
  capacity = each(4096, 6000)
  var backlog = Backlog(capacity), wanted = List.filled(3, 0)
  var queues = List.filled(3, List<List<u8>>()), lost = List.filled(3, 0)
  for number, step in steps {
    if step is :send_to(rover) {
      var expected = List<u8>()
      while queues[rover].first() is some(next) and expected.size + next.size <= 4096 {
        expected.extend(queues[rover].remove(0))
      }

      batch = backlog.batch_from(wanted[rover])
      expect batch.bytes == expected
      expect batch.start - wanted[rover] == replace(edit lost[rover], 0)
      wanted[rover] = batch.end
      continue
    }

    bytes = numbered(number, if step is :add(size) { size } else { 1029 })
    backlog.add_bytes(bytes)
    for rover, edit queue in queues {
      queue.push(bytes)
      while queue.sum(waiting => waiting.size) > capacity {
        _ = queue.remove(0)
        lost[rover] += 1
      }
    }
  }
}
