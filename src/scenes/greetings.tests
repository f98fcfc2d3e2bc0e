// With `--greet`, a rover is first sent the latest position, unless that has been replaced.
import tasks
import server/scenarios { checkpoint, wait }
import ../samples { framed, good_frames, header, numbered }
import ./steps {
  connect_to_base, greeting, greeting_flags, hang_up, is_closed, join, leaves_with, receive, send,
  start_station, take_input, visit, with_relay,
}

with scenarios

// A pause that ends an epoch.
const epoch_break = 300ms

test "a rover is greeted at once with the station's position, but only with --greet" {
  (flags, expected, sent) = each(("--greet", numbered(1, kind: :position), 2), ("", List<u8>(), 1))
  with_relay(flags, () => {
    base = connect_to_base()
    send(base, numbered(1, kind: :position) + numbered(2) + numbered(3), pause: epoch_break)
    rover = join()
    expect take_input(rover) == expected
    send(base, numbered(4), pause: epoch_break)
    expect take_input(rover) == numbered(4)
    expect leaves_with(rover, "sent={sent} lost=0")
  })
}

test "each rover is greeted with the latest position of either kind, and no other rover is" {
  with_relay(each(greeting_flags), () => {
    first = join()
    burst = [numbered(1, kind: :position), numbered(2, kind: :position_with_height), numbered(3)]
    base = connect_to_base()
    send(base, burst.join([]), pause: epoch_break)
    second = join()
    send(base, numbered(4, kind: :position), pause: epoch_break)
    third = join()
    send(base, numbered(5), pause: epoch_break)
    expect receive(first) == burst.join([]) + numbered(4, kind: :position) + numbered(5)
    expect take_input(second)
      == numbered(2, kind: :position_with_height) + numbered(4, kind: :position) + numbered(5)
    expect take_input(third) == numbered(4, kind: :position) + numbered(5)
  })
}

test "a rover that joins before any position isn't greeted, then or later" {
  with_relay(each(greeting_flags), () => {
    base = connect_to_base()
    send(base, numbered(1), pause: epoch_break)
    rover = join()
    wait(300ms)
    expect take_input(rover).is_empty()
    send(base, numbered(2) + numbered(3, kind: :position) + numbered(4), pause: epoch_break)
    expect take_input(rover) == numbered(2) + numbered(3, kind: :position) + numbered(4)
  })
}

test "only a good frame whose payload has two bytes and begins with 1005 or 1006 is a greeting" {
  with_relay(each(greeting_flags), () => {
    var damaged = numbered(2, kind: :position)
    damaged[damaged.size - 1] ^= 1
    base = connect_to_base()
    send(base, numbered(1, kind: :position) + damaged, pause: epoch_break)
    one_byte: List<u8> = [0xd3, 0x20, 0x01, 0x3e, 0xdf, 0x41, 0x51]
    expect good_frames(one_byte) == [one_byte]
    send(
      base,
      framed([0x3e, 0xcf]) + framed([0x3e, 0xf0]) + framed([]) + one_byte,
      pause: epoch_break,
    )
    first = join()
    wait(300ms)
    expect take_input(first) == numbered(1, kind: :position)

    shortest = framed([0x3e, 0xd0])
    send(base, shortest, pause: epoch_break)
    second = join()
    wait(300ms)
    expect take_input(first) == shortest
    expect take_input(second) == shortest
  })
}

test "a position outlasts the queue, and the frames since it don't count as lost" {
  with_relay("--greet --queue-bytes 4096 {each("", "--max-age-ms 1500")}", () => {
    base = connect_to_base()
    send(base, numbered(1, kind: :position), pause: epoch_break)
    send(base, List.filled_by(249, at => numbered(at + 2)).join([]), pause: epoch_break)
    rover = join()
    send(base, numbered(251), pause: epoch_break)
    expect take_input(rover) == numbered(1, kind: :position) + numbered(251)
    expect leaves_with(rover, "sent=2 lost=0")
  })
}

test "a greeting is sent without the rest of its epoch, and whatever its age" {
  with_relay("--greet --max-age-ms 1500", () => {
    base = connect_to_base()
    send(base, numbered(1, kind: :position) + numbered(2))
    wait(each(2s, 300ms))
    rover = join()
    wait(300ms)
    expect take_input(rover) == numbered(1, kind: :position)
    send(base, numbered(3), pause: epoch_break)
    expect take_input(rover) == numbered(3)
  })
}

test "a rover that's greeted partway through an epoch still starts with the next" {
  with_relay("--greet --max-age-ms 1500", () => {
    station = connect_to_base()
    send(station, numbered(1), pause: 50ms)
    send(station, numbered(2, kind: :position), pause: 70ms)
    rover = join()
    wait(70ms)
    send(station, numbered(3), pause: 500ms)
    send(station, numbered(4))
    expect take_input(rover) == numbered(2, kind: :position) + numbered(4)
    expect leaves_with(rover, "sent=2 lost=0")
  })
}

test "a rover is greeted at once, whatever it opens with and even if it closes its sending side" {
  with_relay(each(greeting_flags), () => {
    base = connect_to_base()
    send(base, numbered(1, kind: :position), pause: epoch_break)
    rover = join(pause: 0s)
    rover.add(each("", "GET /MOUNT HTTP/1.0\r\n\r\n"))
    if each(false, true) { Net.shutdown(rover) }
    wait(10ms)
    expect take_input(rover) == numbered(1, kind: :position)
  })
}

test "rovers that join as frames come get the last position before their first frame, just once" {
  gap = each(250us, 330us, 1ms)
  frames = List.filled_by(120, at => {
    numbered(at, kind: if at % 3 == 0 { :position } else { :measurement })
  })

  with_relay("--greet", () => {
    early = join()
    station = connect_to_base()
    send(station, frames[0])
    (_, joiners) = tasks.all(
      () => {
        for bytes in frames[1..] { send(station, bytes, pause: 1ms) }
      },
      () => tasks.map_index(100, at => {
        _ = tasks.sleep(gap * at)
        join()
      }),
    )

    wait(10ms)
    expect take_input(early) == frames.join([])
    for joiner in joiners {
      got = take_input(joiner)
      start = frames.find(good_frames(got)[1]) else panic("that frame was never sent")
      expect got == frames[(start - 1) / 3 * 3] + frames[start..].join([])
    }
  })
}

test "a greeting that can't be written isn't counted, and costs other rovers nothing" {
  with_relay(each(greeting_flags), () => {
    ann = join()
    base = connect_to_base()
    send(base, numbered(1, kind: :position), pause: epoch_break)
    since = checkpoint()
    Net.write.answer_next(:closed)
    expect is_closed(join(pause: 0s), 100ms)
    expect since.was_logged("left: sent=0 lost=0 ")
    expect greeting() == numbered(1, kind: :position)
    send(base, numbered(2), pause: epoch_break)
    expect take_input(ann) == numbered(1, kind: :position) + numbered(2)
  })
}

test "a position outlasts its station, however long there's no other" {
  with_relay(each(greeting_flags), () => {
    visit(header(each(0, 1023)) + numbered(1, kind: :position))
    wait(each(10ms, 48h))
    other = connect_to_base()
    send(other, "noise")
    expect greeting() == numbered(1, kind: :position)
  })
}

test "a position that's refused, or is still behind a false start, is no greeting" {
  with_relay(each(greeting_flags), () => {
    base = connect_to_base()
    send(base, numbered(1, kind: :position), pause: epoch_break)
    other = connect_to_base()
    other.add(numbered(2, kind: :position))
    expect is_closed(other, 310ms)
    send(base, header(1023) + numbered(3, kind: :position))
    expect greeting() == numbered(1, kind: :position)
    wait(1s)
    expect greeting() == numbered(3, kind: :position)
  })
}

test "a rover isn't greeted with one station's position while another is sending" {
  has_left = each(false, true)
  with_relay(each(greeting_flags), () => {
    other = connect_to_base()
    send(other, numbered(1, kind: :position))
    if has_left { Net.close(other) } else { wait(10s) }
    base = connect_to_base()
    send(base, numbered(2), pause: epoch_break)
    rover = join()
    send(base, numbered(3) + numbered(4, kind: :position), pause: epoch_break)
    expect take_input(rover) == numbered(3) + numbered(4, kind: :position)
    expect greeting() == numbered(4, kind: :position)
  })
}

test "a replaced position is never a greeting again, even if its station gets the seat back" {
  with_relay(each(greeting_flags), () => {
    base = connect_to_base()
    send(base, numbered(1, kind: :position))
    wait(10s)
    other = connect_to_base()
    send(other, numbered(2))
    wait(9s)
    expect greeting().is_empty()
    Net.close(other)
    wait(10ms)
    expect greeting().is_empty()
    rover = join()
    send(base, numbered(3), pause: epoch_break)
    expect take_input(rover) == numbered(3)
    expect greeting().is_empty()
  })
}

test "a replaced station's position is no greeting, even once its successor has left" {
  with_relay(each(greeting_flags), () => {
    hang_up(start_station(numbered(1, kind: :position)))
    hang_up(start_station(numbered(3) + numbered(4)))
    first = join()
    wait(500ms)
    expect take_input(first).is_empty()
    _station = start_station(numbered(5) + numbered(6, kind: :position))
    expect take_input(first) == numbered(5) + numbered(6, kind: :position)
    expect greeting() == numbered(6, kind: :position)
  })
}

test "a replaced station's position is no greeting, even once its successor has gone quiet" {
  with_relay(each(greeting_flags), () => {
    hang_up(start_station(numbered(1, kind: :position)))
    station = start_station(numbered(3))
    wait(10s)
    rover = join()
    send(station, numbered(4), pause: 500ms)
    expect take_input(rover) == numbered(4)
  })
}

test "a refused frame doesn't replace a position, so it's a greeting until the next station sends" {
  with_relay(each(greeting_flags), () => {
    first = start_station(numbered(1, kind: :position))
    expect is_closed(start_station(numbered(2)))
    hang_up(first)
    rover = join()
    _next = start_station(numbered(3))
    expect take_input(rover) == numbered(1, kind: :position) + numbered(3)
  })
}
