// Good frames get out from behind a false start, and a real frame isn't taken for one.
import server/scenarios { checkpoint, main_host, wait }
import ../samples { framed, header, numbered, station_position, stream_of }
import ./steps { connect_to_base, join, receive, send, visit, with_relay }

with scenarios

test "frames behind a false start go out as soon as it's disproved" {
  with_relay(() => {
    ann = join()
    base = connect_to_base()
    send(base, concat([header(12), framed("one"), framed("two")]))
    expect receive(ann) == framed("one") + framed("two")
  })
}

test "frames behind a false start wait half a second, even if more input trickles in" {
  trickle = each("", "x")
  with_relay(() => {
    ann = join()
    base = connect_to_base()
    send(base, concat([header(1023), framed("one"), header(1023), framed("two")]))
    for _ in 0..4 {
      wait(95ms)
      send(base, trickle)
    }

    expect receive(ann).is_empty()
    wait(100ms)
    expect receive(ann) == framed("one") + framed("two")
  })
}

test "false starts that are disproved one by one don't keep a frame waiting" {
  frames = List.filled_by(20, number => numbered(number, 10))
  with_relay(() => {
    ann = join()
    base = connect_to_base()

    // Each false start claims one byte more of the stream than the one before it.
    send(base, List.filled_by(20, at => header(255 - 12 * at) + frames[at]).join([]))
    for _ in 0..2 {
      wait(400ms)
      send(base, "x")
    }

    expect receive(ann) == frames.join([])
  })
}

test "frames behind a false start go out when the base station leaves" {
  with_relay(() => {
    ann = join()
    base = connect_to_base()
    send(base, header(1023) + framed("last"))
    Net.close(base)
    expect receive(ann) == framed("last")
  })
}

test "a frame that stalls partway isn't taken for a false start" {
  with_relay(() => {
    ann = join()
    base = connect_to_base()
    send(base, station_position()[..12], pause: 30s)
    send(base, station_position()[12..])
    expect receive(ann) == station_position()
  })
}

test "frames that hold other frames stay whole, though every read ends inside one" {
  with_relay(() => {
    ann = join()
    base = connect_to_base()
    outer = framed(framed("inner") + "rest".bytes)
    send(base, outer[..16])
    for _ in 0..5 {
      wait(300ms)
      send(base, outer[16..] + outer[..16])
    }

    expect receive(ann) == List.filled(5, outer).join([])
  })
}

test "a frame that holds another stays whole when it comes steadily over a 9600 baud link" {
  with_relay(() => {
    ann = join()
    base = connect_to_base()
    outer = framed(framed("inner") + List.filled(900, u8(0)))
    for piece in outer.chunks(96) { send(base, piece, pause: 105ms) }
    expect receive(ann) == outer
  })
}

test "a real frame gets its own half second, even if a false start before it is given up" {
  with_relay(() => {
    ann = join()
    base = connect_to_base()
    outer = framed(framed("inner") + "rest".bytes)
    send(base, header(1023) + framed("one"), pause: 410ms)
    send(base, outer[..16], pause: 310ms)
    expect receive(ann) == framed("one")
    send(base, outer[16..])
    expect receive(ann) == outer
  })
}

test "a real frame isn't given up just because the relay was slow to read the rest of it" {
  with_relay(() => {
    ann = join()
    base = connect_to_base()
    outer = framed(framed("inner") + List.filled(40, u8(0)))
    send(base, outer[..16])
    main_host().pause(1s)
    send(base, outer[16..], pause: 2s)
    expect receive(ann) == outer
  })
}

test "a frame that has lost a last byte of 0xD3 is completed by the next, which is lost instead" {
  expect numbered(3).ends_with([0x9f, 0x44, 0xd3])
  with_relay(() => {
    ann = join()
    since = checkpoint()
    visit(numbered(3)[..24] + stream_of([4, 5]))
    expect receive(ann) == stream_of([3, 5])
    expect since.was_logged("left: frames=2 corrupt_bytes=24 ")
  })
}
