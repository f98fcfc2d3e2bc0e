# Survey correction stream relay

A TCP relay that passes RTCM 3 corrections from one base station to every connected rover. It forwards only frames with a good checksum, and finds its way back after corrupt bytes. A slow rover loses its oldest waiting frames whole, and delays nobody. With an age limit, it gets fresh, whole epochs instead.

## Running it

    stet build
    tmp/main --base 127.0.0.1:2102 --rovers 0.0.0.0:2101

The base station connects to `--base` and sends its stream. Rovers connect to `--rovers` and listen. **There's no sign-in, so put `--base` on an address that only your base station can reach.**

To try it, run this in bash. It joins as a rover, sends a false start and an empty frame as the base station, and prints `d3 00 00 47 ea 4b`.

    exec 3</dev/tcp/127.0.0.1/2101; sleep 1
    printf '\xd3\x03\xff\xd3\x00\x00\x47\xea\x4b' >/dev/tcp/127.0.0.1/2102
    head -c 6 <&3 | od -An -tx1

`--queue-bytes` is how much may wait for a rover before it loses frames. The default is 32768, or about half a minute of corrections. Up to 4 KB that's being written, and what's already in the network's buffers, comes on top of that and is never dropped.

Losses go to standard error, at most every ten seconds for each connection, with totals when it ends. A stalled rover's are reported once it reads again or leaves. `lost` and `sent` count frames.

    base 2 sent corrupt bytes: skipped=3
    rover 1 fell behind: lost=5959
    rover 1 left: sent=41 lost=5959 reason="the server is stopping"

Frames stay in order when the base station reconnects. The new connection waits while the relay forwards up to 600 KB that the old one left unread, however long the rovers make that take. It waits only about 0.3 s for noise, or for bytes that the network is holding back. Any frames that can't go out in order are left out, and their connection is logged as refused.

    base 2 refused, since a newer one has overtaken it: frames=0 corrupt_bytes=2000000

An older connection is refused for as long as a newer one that has been the base station is still connected, however quiet that is.

**There's one limit to that.** An older connection that was idle may still become the base station once the newer has left. The relay can't tell its new bytes from ones that the network held back, so they count as new. In the same way, connections count as opened in the order that they reach the relay.

### Fresh, whole epochs
A base station sends a burst of frames for each measurement, called an epoch. A rover needs all of one, and soon. So on a link that can't carry the whole stream, set an age limit.

    tmp/main --base 127.0.0.1:2102 --rovers 0.0.0.0:2101 --max-age-ms 1500

- `--max-age-ms`, from 100 to 60000, turns this on. A rover then gets each epoch whole or not at all, and never begins one that's older than this. `--queue-bytes` still limits what waits, and skipped frames are logged as lost.
- `--epoch-gap-ms`, from 10 to 1000, is the pause that ends an epoch. It's 200 by default, and needs `--max-age-ms`. An epoch also ends after a second, at 4,096 bytes, or when the frames come from another connection.

No frame is held back until its epoch is complete. A rover that joins partway through an epoch starts with the next.

**This has three limits.**
- Epochs are a guess from timing, since payloads aren't decoded. A pause inside a measurement can split it, and measurements that arrive close together can be joined, or cut in the wrong place.
- The age is counted from when the relay accepts an epoch's first frame for forwarding. It leaves out time spent before that, in the network and in the rover's own buffer. **So input that waited unread, or that a station sends late, counts as new.** If the relay is paused for ten seconds, rovers then get all ten seconds' epochs, and no loss is logged. Even a rover that connected after they were sent may get some.
- When the relay is too late for an epoch that it has already accepted, even a rover that keeps up skips it. That happens if it has more rovers than it can write to within the age limit, or is held up between accepting an epoch and beginning it. With a limit of 100 ms, it was seen with 10,000 rovers, and when the largest queue paused to grow past eight million tiny frames.

### Greeting a rover with the station's position
A rover can't use corrections until it has the base station's position, which may come only every ten seconds. With `--greet`, it needn't wait.

    tmp/main --base 127.0.0.1:2102 --rovers 0.0.0.0:2101 --greet

As soon as a rover is accepted, it's sent the latest position frame (message 1005 or 1006) that the relay has forwarded, however old that is. If there's none, it gets no greeting. Its stream then starts as usual. A greeting counts as one frame in `sent`, and with an age limit it belongs to no epoch.

Once a frame from any other connection has been forwarded, that position is never a greeting again, since the other may be a different station in a different place. So after your station reconnects, rovers that join go ungreeted from its first frame until it next sends its position.

**This has one limit.** A rover that joins before the next station's first frame still gets the last one's position, and then the new one's corrections.

NOTES.md has the remaining rules, such as when a second base station may take over.

## What's proved
The numbers are those of the rules in NOTES.md. Each proof is about one of three parts:
- The *scanner* finds the frames in a station's bytes.
- The *hub* decides which connection is the base station, and keeps the queue that rovers share.
- A *handler* serves one connection. A rover's takes frames from the hub in *batches* of up to 4 KB.

**Where the proofs stop.** None runs all the way from the base station's socket to a rover's. They say what may be sent to a rover. That it's sent at all, and how soon, is only tested. They rely on the claims of std's `crc.Crc`, and on the server library and the system to deliver the bytes that they're given.

1. **Only good frames.** Only a whole frame with a matching CRC-24Q can enter the queue. One damaged byte in a payload or a checksum always makes that check fail. A rover is sent nothing but its greeting and batches of whole, consecutive frames from the queue.
2. **Recovery.**
   - Until it gives up on an unfinished frame, the scanner finds exactly the good frames, in order, however the stream is cut into pieces. It passes over a good frame only if that starts inside another good one.
   - While the connection lasts, it gives up only when there's no input left to read, and good frames have waited behind the unfinished one for half a second, plus a millisecond for each byte since. More input doesn't restart that wait while a frame that began it is still held.
   - Giving up releases every frame that began the wait, except one that starts inside another. Any other unfinished frame is kept, unless it covers one of those or starts inside a good frame.
   - Each byte that the scanner takes goes out in a frame, is still waiting, or is counted as corrupt.
3. **In order, and once.**
   - Each piece that's read is scanned once, and its frames go to the hub once, unchanged, before the next is read. That a connection's last frames go exactly once when it ends is only tested.
   - The queue keeps frames in order. After any greeting, a rover starts with the next frame to be queued. Without an age limit, it asks for each batch from where its last one ended, and is sent none twice. With one, see 7.
   - Connections are numbered. One never becomes the base station after one with a higher number, unless it was marked idle when that one took over. All the other lower numbers are *overtaken*, and can send no more frames.
   - No frame is queued after one from a higher number, unless that connection has left.
   - A handler marks its connection idle only when it holds no good frame and has just found no input, and takes the mark off after each read. That numbers follow the order of connecting, and that the mark comes off in time when input arrives, are only tested.
4. **Falling behind.** The queue holds the newest frames, as many as fit its limit. Without an age limit, a rover goes on with the oldest of its waiting frames that's left. Each batch is written in full before the next, and adds the frames that it skipped to `lost` and those that it wrote to `sent`.
5. **Other rovers.** Without an age limit, a rover whose waiting frames fit the queue has lost none, whatever the others do. No single read brings more frames than the smallest queue holds.
6. **One station.**
   - The hub refuses a connection's frames exactly when it has been overtaken, or a higher number is on its list of base stations, or another is the base station and has had a frame forwarded in the last ten seconds. A connection is on that list once it has had a frame forwarded, and comes off when it leaves. So the queue passes from one connection's frames to another's only if the first has left, or after a gap of ten seconds.
   - Refused frames change nothing in the hub, aren't counted as forwarded, and are logged. No connection can send frames, or leave, in another's name.
7. **Whole, fresh epochs.**
   - A frame begins an epoch exactly when the rules in NOTES.md say so, and an epoch's age is counted from its first frame.
   - The hub chooses for a rover only an epoch that's young enough, still has its first frame in the queue, and starts no earlier than the rover asked. It gives all that has come of the oldest such epoch, so long as the clock hasn't gone back.
   - The hub keeps a rover's place in its epoch, whatever frames come and whatever other rovers do. It can always give all the rest from there, and nothing of the next epoch.
   - A rover's handler asks for another epoch only when the hub has no more of the last, and from where it left off. It writes just what the hub gave. Once a byte has gone, it has the hub keep its place, finishes the write, and waits for the socket.
   - While a rover is connected, each frame that it skips is added once to `lost`, apart from the rest of the epoch that it joined during.
8. **Keeping up** is only tested.
9. **One greeting, first.**
   - With greetings on, the hub gives exactly the latest position frame from before the rover's start, unless another connection's frames have been forwarded after it. Otherwise it gives none.
   - A rover's handler asks for its greeting once. It writes all of it before anything else, and counts it as one frame sent and none lost. With an age limit, it then waits for the socket. It begins no greeting once it has seen a shutdown.
10. **Other rovers' greetings.** Choosing and writing a greeting changes nothing in the hub.

## What's only tested
- That a rover is woken for new frames, and that a slow one delays no other. That's the first half of rule 5.
- Rule 8, that an age limit costs a rover that keeps up no frames and no time.
- That the handler and the hub together give a rover whole epochs, in order. That relies on the handler not waiting between choosing an epoch, writing its first byte and having its place kept.
- That the system has sent one epoch before the next is chosen, and that the options reach the hub.
- That a greeting goes out at once, is chosen by the time when the rover joins, and changes nothing on another rover's socket.
- That a station's handler keeps one scanner for its whole connection, and wakes when the wait is over.
- That a frame that holds another survives a 9600 baud link.
- That the relay catches up on the base station and on older connections before it decides about a new one, how much that covers with and without a crowd of rovers, and how long it takes. So it's only tested that frames are left out no more often than NOTES.md allows.
- That frames stay in order from socket to socket when a station reconnects, even if the base port overflows or the relay is paused.
- That a write that has begun is finished however slow the rover is, and that the system doesn't buffer many stale frames.
- The pace of reading, the default size of the queue, and who gets a place when either port is full.
- The timeouts, including a half-closed rover's minute, and shutdown.
- What's logged and how often. That includes the totals of `sent` and `lost`, and what a rover lost during its last write or wait.
- That a rover's input is discarded, and that HTTP, TLS and STUN are turned away from the base port.

src/main.tests runs the real program on a simulated network, where it's also compared with a plain model. test/run.stet runs it on real sockets with 800 rovers, half of them stalled, test/reconnect.stet with a station that reconnects, test/crowd.stet with one that does so among 800 rovers, test/epochs.stet with an age limit and slow rovers, test/shutdown.stet with slow rovers in a shutdown, and test/greeting.stet with 800 rovers that are greeted. Nothing tests that TCP drops a rover that has vanished without closing its connection.

Measured by hand over loopback, one second's corrections (1,200 bytes) reached 10,000 rovers in 0.13 s, and the relay used 110 MB. With an age limit it took 0.15 s. When they all connected at once, it took seven seconds for the last to join. Joining one after another, each had its greeting within 0.03 s, even with the largest queue full. A station that closed with 600 KB unread and reconnected lost nothing with 14,000 stalled rovers. It was refused only when the rovers' own buffers, on the same machine, left TCP so short of memory that the station's bytes stalled for more than 0.3 s.

## What's checked at run time
The ranges of the options are checked at startup, and counters are checked for overflow. None of the ten rules rests on such a check.

## The code
A frame passes through `base` (its connection), `timed_scanner`, `scanner`, `frame` and `checksum` (finding it), `hub`, `line` and `seat` (who may send, and the latest position), `lag` (how long a new station waits), `backlog` (the queue that rovers share), with an age limit `epochs` (which to begin) and `followers` (the rest of those begun), and `rover` (writing it), all in src/.
