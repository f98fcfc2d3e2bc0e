// A station's frames stay in order, however it reconnects. waiting.tests has how long that takes.
import tasks
import server/scenarios { checkpoint, main_host, wait }
import ../samples { framed, header, noise_of, numbered, numbers_in }
import ./steps {
  connect_to_base, is_closed, join, receive, send, visit, visit_with_backlog, with_flood,
  with_relay,
}

with scenarios

test "a base station that hangs up and reconnects at once isn't taken for a second one" {
  with_relay(() => {
    ann = join()
    for words in ["before", "after"] { visit(framed(words)) }
    wait(10ms)
    expect receive(ann) == framed("before") + framed("after")
  })
}

test "a base station's frames stay in order, even if it opens a connection for each" {
  gap = 100us * each(0..=12)
  with_relay(() => {
    ann = join()
    frames = List.filled_by(15, number => numbered(number, 10))
    for bytes in frames {
      visit(bytes)
      _ = tasks.sleep(gap)
    }

    expect receive(ann) == frames.join([])
  })
}

type Burst = Int where 1 <= it <= 20
type PauseMs = Int where 0 <= it <= 5
type Visits = List<(Burst, PauseMs)> where it.size <= 15

test "however a base station reconnects, its frames all arrive in order" (visits: Visits) {
  with_relay(() => {
    ann = join()
    var stream = List<u8>()
    for turn, (count, pause) in visits {
      frames = List.filled_by(count, at => numbered(turn * 20 + at, 200)).join([])
      visit(frames)
      stream.extend(frames)
      _ = tasks.sleep(1ms * pause)
    }

    expect receive(ann) == stream
  })
}

test "a frame behind noise goes out before one from the next connection" {
  stays_open = each(false, true)
  with_relay(() => {
    ann = join()
    visit(noise_of(8000) + numbered(1))
    next = connect_to_base()
    next.add(numbered(2))
    if not stays_open { Net.close(next) }
    wait(1s)
    expect numbers_in(receive(ann)) == [1, 2]
  })
}

// A visit's frame has up to 25 KB of noise before it and 3 KB after, and may follow a false start.
data Visit { noise_kb: Int, has_false_start: Bool, trailing_kb: Int, gap: PauseMs }
  where 0 <= noise_kb <= 25 and 0 <= trailing_kb <= 3

fn Visit.bytes(self, number: Int) -> List<u8> {
  false_start = if @has_false_start { header(1023) } else { List<u8>() }
  concat([noise_of(@noise_kb << 10), false_start, numbered(number), noise_of(@trailing_kb << 10)])
}

type NoisyVisits = List<Visit> where it.size <= 15

test "whatever noise a station's visits hold, their frames all arrive in order" (
  visits: NoisyVisits,
) {
  is_held_up = each(false, true)
  with_relay(() => {
    ann = join()
    if is_held_up { main_host().pause(2m) }
    for number, drawn in visits {
      visit(drawn.bytes(number))
      _ = tasks.sleep(1ms * drawn.gap)
    }

    base = connect_to_base()
    send(base, numbered(visits.size))
    wait(if is_held_up { 121s } else { 1s })
    expect numbers_in(receive(ann)) == List.filled_by(visits.size + 1, number => number)
  })
}

fn is_rising(numbers: [Int]) -> Bool {
  numbers.is_sorted() and Set.of(numbers).size == numbers.size
}

type NoiseAmount = clean | short | long | too_long

fn NoiseAmount.bytes(self) -> List<u8> {
  noise_of(match self {
    :clean => 0
    :short => 8000
    :long => 500_000
    :too_long => 1_200_000
  })
}

type LongVisits = List<(NoiseAmount, NoiseAmount)> where 1 <= it.size <= 3

test "frames that the relay can't catch up on never go out late" (visits: LongVisits) {
  set_time_limit(120s)
  with_relay(() => {
    ann = join()
    since = checkpoint()
    visit_with_backlog(List.filled_by(visits.size, number => {
      (before, after) = visits[number]
      concat([before.bytes(), numbered(number), after.bytes()])
    }))

    wait(1s)
    got = numbers_in(receive(ann))
    expect is_rising(got) and not got.is_empty()
    expect since.log_lines().count(line => line.contains("refused")) == visits.size - got.size
  })
}

test "visits that wait together behind endless noise all go out, in order" (visits: NoisyVisits) {
  set_time_limit(120s)
  with_relay(() => {
    ann = join()
    with_flood(() => {
      wait(10ms)
      for number, drawn in visits {
        visit(drawn.bytes(number))
        _ = tasks.sleep(1ms * drawn.gap)
      }

      wait(400ms)
      expect numbers_in(receive(ann)) == List.filled_by(visits.size, number => number)
    })
  })
}

test "an overtaken connection stays out, even after a gap in its input" {
  with_relay(() => {
    ann = join()
    since = checkpoint()
    older = connect_to_base()
    _ = tasks.all(() => older.add(noise_of(1_200_000)), () => visit(numbered(2)))
    wait(20s)
    older.add(numbered(1))
    expect numbers_in(receive(ann)) == [2]
    expect is_closed(older)
    expect since.was_logged(
      "refused, since a newer one has overtaken it: frames=0 corrupt_bytes=1200000"
    )
  })
}

test "a frame that's waiting behind a false start never follows a newer connection's" {
  leaves = each(false, true)
  with_relay(() => {
    ann = join()
    since = checkpoint()
    base = connect_to_base()
    send(base, header(1023) + numbered(1))
    visit(numbered(2))
    wait(400ms)
    if leaves { Net.close(base) }
    wait(1s)
    expect numbers_in(receive(ann)) == [2]
    expect since.was_logged("refused, since a newer one has overtaken it: frames=0")
  })
}

test "twenty visits that waited for the relay come out in order, and the first 16 all do" {
  with_relay(() => {
    ann = join()
    main_host().pause(20s)
    for number in 1..=20 {
      visit(numbered(number))
      wait(1s)
    }

    wait(2s)
    got = numbers_in(receive(ann))
    expect is_rising(got) and got.first_items(16) == List.filled_by(16, at => at + 1)
    visit(numbered(21))
    expect numbers_in(receive(ann)) == [21]
  })
}

// Each round of visits comes at its own pace, and the relay may be held up for it.
data Round { count: Int, noise_kb: Int, gap_us: Int, held_up_ms: Int }
  where 1 <= count <= 40 and 0 <= noise_kb <= 8 and 0 <= gap_us <= 1500 and 0 <= held_up_ms <= 400

type Rounds = List<Round> where it.size <= 3
type StrayCount = Int where 0 <= it <= 16

test "however full the base port gets, frames stay in order" (
  rounds: Rounds,
  stray_count: StrayCount,
) {
  set_time_limit(120s)
  with_relay(() => {
    ann = join()
    strays = List.filled_by(stray_count, _ => connect_to_base())
    wait(6s)
    var number = 0
    for round in rounds {
      main_host().pause(1ms * round.held_up_ms)
      for at in 0..round.count {
        visit(noise_of(at % 2 * (round.noise_kb << 10)) + numbered(number))
        number += 1
        _ = tasks.sleep(1us * round.gap_us)
      }
    }

    wait(2s)
    visit(numbered(number))
    got = numbers_in(receive(ann))
    expect is_rising(got) and got.last() == number
    if number + strays.size < 16 { expect got.size == number + 1 }
  })
}
