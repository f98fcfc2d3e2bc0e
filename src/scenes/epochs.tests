// With an age limit, a rover gets each epoch whole and fresh, or not at all.
import net
import tasks
import server/scenarios { checkpoint, main_host, send_sigterm, wait }
import ../samples { header, long_stream, numbered, numbers_in, stream_of }
import ./steps {
  connect_to_base, is_closed, join, join_and_stall, leaves_with, receive, resume, send, take_input,
  visit, with_flood, with_relay,
}

with scenarios

// Each of these epochs is four frames of 336 bytes.
fn epochs_numbered(numbers: [Int]) -> List<u8> {
  numbers.flat_map(number => stream_of(List.filled_by(4, at => 4 * number + at), 336))
}

test "frames go out at once, and a rover that joins partway through an epoch starts with the next" {
  (gap, expected) = each(("", [4][..]), ("--epoch-gap-ms 50", [2, 3, 4][..]))
  with_relay("--max-age-ms 1500 {gap}", () => {
    first = join()
    station = connect_to_base()
    var joiners = List<net.Conn>()
    for (number, pause) in [(1, 100ms), (2, 100ms), (3, 500ms), (4, 100ms)] {
      send(station, numbered(number, 336))
      expect take_input(first) == numbered(number, 336)
      if number == 1 { joiners.push(join()) }
      wait(pause - 10ms)
    }

    expect take_input(joiners[0]) == stream_of(expected, 336)
    since = checkpoint()
    send_sigterm()
    expect since.was_logged("left: sent={expected.size} lost=0 ")
    expect since.was_logged("left: sent=4 lost=0 ")
  })
}

test "a stream with no gaps has a new epoch each second" {
  with_relay("--max-age-ms 1500", () => {
    station = connect_to_base()
    send(station, numbered(1, 336))
    joiner = join()
    for number in 2..=10 {
      wait(if number == 2 { 130ms } else { 150ms })
      station.add(numbered(number, 336))
    }

    wait(10ms)
    expect take_input(joiner) == stream_of([8, 9, 10], 336)
  })
}

test "an epoch ends at 4,096 bytes, or when the station reconnects" {
  reconnects = each(false, true)
  with_relay("--max-age-ms 1500", () => {
    var station = connect_to_base()
    send(station, numbered(1, 1024))
    joiner = join()
    if reconnects { station = connect_to_base() }
    wait(80ms)
    send(station, stream_of([2, 3, 4, 5, 6], 1024))
    expected: List<Int> = if reconnects { [2, 3, 4, 5, 6] } else { [5, 6] }
    expect take_input(joiner) == stream_of(expected, 1024)
  })
}

test "a stalled rover finishes its epoch, and goes on with the oldest that's young enough" {
  (room, begun) = each((0, List<Int>()), (1, [0]), (500, [0]))
  (delay, young) = each((200ms, [10, 11][..]), (600ms, [11][..]), (2s, [0][..0]))
  with_relay("--max-age-ms 1500", () => {
    station = connect_to_base()
    slow = join_and_stall(station, room)
    fast = join()
    for number in 0..12 {
      send(station, epochs_numbered([number]))
      expect take_input(fast) == epochs_numbered([number])
      wait(if number < 11 { 990ms } else { delay })
    }

    since = checkpoint()
    expect resume(slow, room) == epochs_numbered(begun + young)
    lost = 48 - 4 * (begun.size + young.size)
    expect since.was_logged("fell behind: lost={lost}")

    wait(1s)
    station.add(epochs_numbered([12]))
    expect receive(slow) == epochs_numbered([12])
    send_sigterm()
    expect since.was_logged("left: sent={64 + 52 - lost} lost={lost} ")
  })
}

test "a begun epoch outlasts the queue, and one whose first frame doesn't fit is skipped whole" {
  with_relay("--max-age-ms 60000 --queue-bytes 5000", () => {
    station = connect_to_base()
    slow = join_and_stall(station, room: 100)
    for number in 0..48 {
      send(station, numbered(number, 336), pause: if number % 4 == 3 { 850ms } else { 50ms })
    }

    expect resume(slow, room: 100) == epochs_numbered([0, 9, 10, 11])
  })
}

test "the later frames of an epoch follow it, whether it was begun or skipped" {
  room = each(0, 100)
  with_relay("--max-age-ms 100", () => {
    station = connect_to_base()
    slow = join_and_stall(station, room)
    send(station, numbered(0, 336), pause: 150ms)
    got = resume(slow, room)
    send(station, stream_of([1, 2, 3], 336), pause: 1s)
    send(station, epochs_numbered([1]))
    expect got + take_input(slow) == epochs_numbered(if room == 0 { [1][..] } else { [0, 1][..] })

    since = checkpoint()
    send_sigterm()
    expect since.was_logged(if room == 0 { "sent=68 lost=4 " } else { "sent=72 lost=0 " })
  })
}

test "when a stalled rover leaves, just the epochs that it could no longer begin count as lost" {
  with_relay("--max-age-ms 1500", () => {
    station = connect_to_base()
    slow = join_and_stall(station, room: 400)
    for number in 0..20 {
      send(station, numbered(number, 336), pause: if number % 4 == 3 { 700ms } else { 100ms })
    }

    // It has been sent one frame of epoch 0, and epoch 4 is still young enough.
    since = checkpoint()
    net.reset(slow)
    wait(10ms)
    expect since.was_logged("left: sent=65 lost=12 ")
  })
}

test "an epoch's age leaves out its wait behind a false start, or for another connection" {
  with_relay("--max-age-ms 100", () => {
    ann = join()
    with_flood(() => {
      wait(10ms)
      base = connect_to_base()
      send(base, header(1023) + numbered(1))
      wait(1s)
      expect numbers_in(receive(ann)) == [1]
    })
  })
}

test "input that waited unread while the relay was held up counts as new" {
  with_relay("--max-age-ms 1500", () => {
    station = connect_to_base()
    rover = join()
    main_host().pause(10s)
    numbers = List.filled_by(10, number => number)
    for number in numbers { send(station, epochs_numbered([number]), pause: 1s) }

    wait(100ms)
    expect take_input(rover) == epochs_numbered(numbers)
    expect leaves_with(rover, "sent=40 lost=0")
  })
}

test "a rover that's waiting for room is never disconnected, even if it has closed its sending side" {
  with_relay("--max-age-ms 1500", () => {
    station = connect_to_base()
    slow = join_and_stall(station, room: 0)
    Net.shutdown(slow)
    send(station, epochs_numbered([0]), pause: 15m)
    expect resume(slow, room: 0).is_empty()
    visit(epochs_numbered([1]))
    expect receive(slow) == epochs_numbered([1])
    wait(62s)
    expect is_closed(slow)
  })
}

test "with an age limit too, a fast rover loses none of a long burst, though another has stalled" {
  with_relay("--max-age-ms 100 --queue-bytes 4096", () => {
    _stalled = join()
    ann = join()
    stream = long_stream().join([])
    base = connect_to_base()
    _ = tasks.all(() => send(base, stream), () => { expect receive(ann) == stream })
  })
}

test "an epoch isn't begun while the system takes none of it" {
  (refusals, expected) = each((3, [0, 1][..]), (12, [1][..]))
  with_relay("--max-age-ms 100", () => {
    rover = join()
    station = connect_to_base()
    for _ in 0..refusals { Net.write_some.answer_next(:sent(0)) }
    for number in 0..2 { send(station, epochs_numbered([number]), pause: 1s) }

    expect take_input(rover) == epochs_numbered(expected)
  })
}

test "by default, a pause of 0.17 s doesn't end an epoch, and one of 0.23 s does" {
  (pause, expected) = each((170ms, List<u8>()), (230ms, numbered(2)))
  with_relay("--max-age-ms 1500", () => {
    station = connect_to_base()
    send(station, numbered(1), pause: 50ms)
    rover = join(pause: pause - 50ms)
    send(station, numbered(2), pause: 2s)
    expect take_input(rover) == expected
  })
}
