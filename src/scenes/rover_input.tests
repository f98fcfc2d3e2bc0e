// What a rover sends is discarded, and one that has gone or closed its sending side is noticed.
import server/scenarios { checkpoint, wait }
import ../samples { binding_request, client_hello, framed, station_position }
import ./steps { connect_to_base, is_closed, join, receive, send, with_relay }

with scenarios

test "what a rover sends goes nowhere" {
  with_relay(() => {
    ann = join()
    bob = join(pause: 0s)
    for _ in 0..5 {
      send(bob, framed("forged") + "$GPGGA,120000\r\n".repeat(3000).bytes)
      wait(2s)
    }

    base = connect_to_base()
    send(base, framed("real"))
    expect receive(ann) == framed("real")
    expect receive(bob) == framed("real")
    expect receive(base).is_empty()
  })
}

test "a rover that sends a great deal isn't held up, and is still noticed when it goes" {
  with_relay(() => {
    ann = join(pause: 0s)
    for _ in 0..10 {
      start = checkpoint().at
      send(ann, "$GPGGA,120000\r\n".repeat(3000))
      expect checkpoint().at - start < 1000
      wait(2s)
    }

    since = checkpoint()
    Net.close(ann)
    wait(62s)
    expect since.was_logged("left: sent=0 lost=0")
  })
}

test "a rover can go on reporting its position while frames come five times a second" {
  with_relay(() => {
    ann = join()
    base = connect_to_base()
    for _ in 0..20 {
      send(base, station_position())
      start = checkpoint().at
      ann.add("$GPGGA,120000\r\n".repeat(1000))
      expect receive(ann) == station_position()
      expect checkpoint().at - start < 200
      wait(90ms)
    }
  })
}

test "a rover that opens with an NTRIP request stays connected while there's no base station" {
  with_relay(() => {
    ann = join(pause: 0s)
    send(ann, "GET /MOUNT HTTP/1.0\r\n\r\n")
    wait(5m)
    base = connect_to_base()
    send(base, station_position())
    expect receive(ann) == station_position()
  })
}

test "what a rover opens with makes no difference to it" (noise: List<u8>) {
  opening = each(noise, copy "GET / HTTP/1.1\r\n\r\n".bytes, client_hello, binding_request)
  with_relay(() => {
    ann = join(pause: 0s)
    send(ann, opening)
    for _ in 0..4 {
      wait(20s)
      start = checkpoint().at
      send(ann, "$".repeat(40_000))
      expect checkpoint().at - start < 200
    }

    base = connect_to_base()
    send(base, station_position())
    expect receive(ann) == station_position()
  })
}

type GapMs = Int where 0 <= it <= 2500
type Gaps = List<GapMs> where 1 <= it.size <= 4

test "a rover's input is discarded, whatever the pace of the frames" (gaps: Gaps) {
  with_relay(() => {
    ann = join()
    base = connect_to_base()
    for turn in 0..10 {
      send(base, station_position())
      start = checkpoint().at
      ann.add("$".repeat(20_000))
      expect receive(ann) == station_position()
      expect checkpoint().at - start < 200
      wait(Duration.from_ms(gaps[turn % gaps.size]))
    }
  })
}

test "a rover that has gone is noticed, even with no frames to send it" {
  with_relay(() => {
    ann = join()
    since = checkpoint()
    Net.close(ann)
    wait(62s)
    expect since.was_logged("left: sent=0 lost=0")
  })
}

test "a rover that has closed its sending side is kept for a minute, and no longer" {
  with_relay(() => {
    ann = join(pause: 0s)
    Net.shutdown(ann)
    wait(59s)
    expect not is_closed(ann)
    wait(4s)
    expect is_closed(ann)
  })
}

test "a half-closed rover's minute starts when it closes its side, and again with each frame" {
  with_relay(() => {
    ann = join(pause: 0s)
    wait(5m)
    Net.shutdown(ann)
    base = connect_to_base()
    for _ in 0..3 {
      wait(59s)
      send(base, station_position())
      expect receive(ann) == station_position()
    }

    wait(62s)
    expect is_closed(ann)
  })
}
