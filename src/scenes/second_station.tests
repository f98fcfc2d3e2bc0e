// Which of several connections is the base station, and when another may take over.
import tasks
import server/scenarios { checkpoint, wait }
import ../samples { framed, header, numbered, stream_of }
import ./steps {
  connect_to_base, greeting_flags, hang_up, is_closed, join, receive, send, start_station,
  take_input, with_relay,
}

with scenarios

test "a second base station is refused while the first is sending" {
  with_relay(() => {
    ann = join()
    base = connect_to_base()
    for _ in 0..3 {
      send(base, framed("first"), pause: 9s)
      other = connect_to_base()
      other.add(framed("second"))
      expect is_closed(other, 310ms)
    }

    expect receive(ann) == List.filled(3, framed("first")).join([])
  })
}

test "a second station is refused within half a second, though the first sends all that time" {
  with_relay(() => {
    rover = join()
    first = connect_to_base()
    frames = List.filled_by(40, at => numbered(at + 1))
    _ = tasks.all(
      () => {
        for bytes in frames { send(first, bytes, pause: 50ms) }
      },
      () => {
        wait(451ms)
        since = checkpoint()
        expect is_closed(start_station(numbered(99)))
        expect since.was_logged("refused, since another is sending")
      },
    )
    expect take_input(rover) == frames.join([])
  })
}

test "a refused station gets no frame through, however many it sends and however they're found" {
  frames = List.filled(each(1, 2, 50), framed("second")).join([])
  is_behind_false_start = each(false, true)
  leaves_at_once = each(false, true)
  with_relay(() => {
    ann = join()
    base = connect_to_base()
    send(base, framed("first"))
    since = checkpoint()
    other = connect_to_base()
    send(other, if is_behind_false_start { header(1023) + frames } else { frames })
    if leaves_at_once { Net.close(other) }
    wait(1s)
    expect since.was_logged(": frames=0 corrupt_bytes=")

    send(base, framed("first again"))
    expect receive(ann) == framed("first") + framed("first again")
  })
}

test "of two base stations that start at once, only one is relayed" {
  with_relay(() => {
    ann = join()
    names = ["one", "other"]
    _stations = simulate(only: [], () => tasks.map(names, name => {
      station = connect_to_base()
      for _ in 0..2 { send(station, framed(name)) }
      station
    }))

    wait(1s)
    got = receive(ann)
    expect names.any(name => got == framed(name) + framed(name))
  })
}

test "a base station with no good frame for ten seconds can be replaced" {
  with_relay(() => {
    ann = join()
    var base = connect_to_base()
    send(base, framed("first"), pause: 9s)
    send(base, "noise", pause: 1s)
    other = connect_to_base()
    send(other, framed("second"), pause: 310ms)
    base.add(framed("first again"))
    expect is_closed(base, 310ms)

    // The first one's leaving didn't free the seat.
    Net.close(base)
    base = connect_to_base()
    base.add(framed("first again"))
    expect is_closed(base, 310ms)
    expect receive(ann) == framed("first") + framed("second")
  })
}

test "a base station that has left can be replaced at once, and noise holds no seat" {
  with_relay(() => {
    ann = join()
    other = connect_to_base()
    send(other, "noise")
    base = connect_to_base()
    send(base, framed("first"))
    Net.close(base)
    wait(10ms)
    send(other, framed("second"))
    expect receive(ann) == framed("first") + framed("second")
  })
}

test "a quiet base station that replaced another can itself be replaced by a newer connection" {
  with_relay(each(greeting_flags), () => {
    rover = join()
    frames = [numbered(1), numbered(3, kind: :position), numbered(2, kind: :position)]
    _older = start_station(frames[0])
    wait(10s)
    _newer = start_station(frames[1])
    wait(10s)
    _newest = start_station(frames[2])
    expect take_input(rover) == frames.join([])
  })
}

test "late bytes on an old connection are refused while a newer base station is connected" {
  with_relay(each(greeting_flags), () => {
    first = join()
    older = start_station(numbered(1))
    wait(10s)
    position = numbered(3, kind: :position)
    newer = start_station(position)
    wait(10s)
    since = checkpoint()
    send(older, numbered(2, kind: :position), pause: 500ms)
    expect is_closed(older)
    expect since.was_logged("refused, since a newer one has overtaken it: frames=1")

    second = join()
    send(newer, numbered(4), pause: 500ms)
    expect take_input(first) == numbered(1) + position + numbered(4)
    expect take_input(second) == position + numbered(4)
  })
}

test "an old connection may be the base station again once the newer has left, however lately" {
  pause = each(500ms, 0s)
  with_relay(each(greeting_flags), () => {
    rover = join()
    frames = [numbered(1), numbered(3, kind: :position), numbered(2, kind: :position)]
    older = start_station(frames[0])
    wait(10s)
    newer = start_station(frames[1])
    wait(10s)
    Net.close(newer)
    wait(pause)
    send(older, frames[2], pause: 500ms)
    expect take_input(rover) == frames.join([])
  })
}

test "an old connection is refused if the newer base station leaves only after its frame has come" {
  with_relay(each(greeting_flags), () => {
    rover = join()
    older = start_station(numbered(1))
    wait(10s)
    position = numbered(3, kind: :position)
    newer = start_station(position)
    wait(each(0s, 10s))
    send(older, numbered(2, kind: :position))
    hang_up(newer)
    expect is_closed(older)
    expect take_input(rover) == numbered(1) + position
  })
}

test "a spare station that's waiting when the base station closes takes over, though that reconnects" {
  with_relay(() => {
    rover = join()
    base = start_station(numbered(1))
    spare = connect_to_base()
    send(spare, numbered(2), pause: 100ms)
    since = checkpoint()
    Net.close(base)
    again = start_station(numbered(3))
    send(spare, numbered(4))
    expect receive(rover) == stream_of([1, 2, 4])
    expect is_closed(again)
    expect since.was_logged("refused, since another is sending")
  })
}

test "a station that sends on a new connection, and keeps its old one open past the wait, is refused" {
  with_relay(() => {
    rover = join()
    older = start_station(numbered(1))
    since = checkpoint()
    newer = start_station(numbered(2))
    hang_up(older)
    _newest = start_station(numbered(3))
    expect receive(rover) == stream_of([1, 3])
    expect is_closed(newer)
    expect since.was_logged("refused, since another is sending")
  })
}
