# Survey correction stream relay

A surveyor's satellite receiver, called a rover, gains accuracy from corrections that a fixed base station sends. This relay takes one base station's RTCM 3 stream over TCP, and passes it to every rover that's connected.

The stream is made of frames, each with a checksum. The relay forwards only those whose checksum is good, and finds the next real frame after corrupt bytes. A slow rover loses its oldest waiting frames whole, and delays nobody. The relay doesn't speak NTRIP.

## Trying it
Run this in bash, from the top of the project. The shell plays both a rover and the base station.

```bash
# Build the relay and start it.
stet build
tmp/main --base 127.0.0.1:2102 --rovers 127.0.0.1:2101 &
relay=$!
sleep 1

# Join as a rover.
exec 3</dev/tcp/127.0.0.1/2101
sleep 1

# As the base station, send three corrupt bytes that look like the start of a frame, and then a
# good frame with nothing in it.
printf '\xd3\x03\xff\xd3\x00\x00\x47\xea\x4b' >/dev/tcp/127.0.0.1/2102

# Show what the rover got, and stop the relay.
head -c 6 <&3 | od -An -tx1
exec 3<&-
kill $relay
wait $relay
```

Among the lines of the relay's log, it prints `d3 00 00 47 ea 4b`, which is the good frame alone.

## Running it for a survey

    tmp/main --base 127.0.0.1:2102 --rovers 0.0.0.0:2101

Have your base station connect to the `--base` address and send its stream, and have your rovers connect to `--rovers`. **There's no sign-in, so put `--base` on an address that only your base station can reach.** SIGTERM stops the relay within four seconds. It exits with 2 if an option is wrong, and with 1 if it can't open a port.

`--queue-bytes`, from 4096 to 67108864, is how much may wait for a rover before it loses frames. The default is 32768, or about half a minute of corrections. Up to 4 KB that's being written, and what's already in the network's buffers, comes on top of that and is never dropped.

The relay logs losses to standard error, at most every ten seconds for each connection, and gives totals when a connection ends. A stalled rover's losses are reported once it reads again or leaves. `skipped` counts bytes, and `lost` and `sent` count frames.

    base 2 sent corrupt bytes: skipped=3
    rover 1 fell behind: lost=5959
    rover 1 left: sent=41 lost=5959 reason="the server is stopping"

### When the station reconnects, or there's a second one
A connection becomes the base station with its first good frame. Any other that sends a good frame is refused and disconnected, unless the first has left or has sent no good frame for ten seconds. An older connection is also refused for as long as a newer one that has been the base station is still connected, however quiet that is.

Frames stay in order when your station reconnects. The new connection waits while the relay forwards up to 600 KB that the old one left unread, however long the rovers make that take. It waits only about 0.3 s for noise, or for bytes that the network is holding back. Any frames that can't go out in order are left out, and their connection is logged as refused.

    base 3 refused, since another is sending: frames=0 corrupt_bytes=0
    base 2 refused, since a newer one has overtaken it: frames=0 corrupt_bytes=2000000

This has three limits.
- A spare station that's waiting when the base station closes takes over, even if the base station reconnects at once. Rovers then go straight from one station's corrections to the other's.
- A station that sends on a new connection, and keeps its old one open past the wait, is refused as if it were a second station. So have it close the old one first.
- An older connection that was idle may still become the base station once the newer has left. The relay can't tell its new bytes from ones that the network held back, so they count as new. In the same way, connections count as opened in the order that they reach the relay.

### Fresh, whole epochs on a slow link
A base station sends a burst of frames for each measurement, called an epoch. A rover needs all of one, and soon. So on a link that can't carry the whole stream, set an age limit.

    tmp/main --base 127.0.0.1:2102 --rovers 0.0.0.0:2101 --max-age-ms 1500

- `--max-age-ms`, from 100 to 60000, turns this on. A rover then gets each epoch whole or not at all, and never begins one that's older than this. `--queue-bytes` still limits what waits, and skipped frames are logged as lost.
- `--epoch-gap-ms`, from 10 to 1000, is the pause that ends an epoch. It's 200 by default, and needs `--max-age-ms`. An epoch also ends after a second, at 4,096 bytes, or when the frames come from another connection.

No frame is held back until its epoch is complete. A rover that joins partway through an epoch starts with the next.

This has three limits.
- Epochs are a guess from timing, since the relay doesn't decode the frames. A pause inside a measurement can split it, and measurements that arrive close together can be joined, or cut in the wrong place.
- The age is counted from when the relay accepts an epoch's first frame for forwarding. It leaves out time spent before that, in the network and in the rover's own buffer. **So input that waited unread, or that a station sends late, counts as new.** If the relay is paused for ten seconds, rovers then get all ten seconds' epochs, and no loss is logged. Even a rover that connected after they were sent may get some.
- When the relay is too late for an epoch that it has already accepted, even a rover that keeps up skips it. That happens if it has more rovers than it can write to within the age limit, or is held up between accepting an epoch and beginning it. With a limit of 100 ms, it was seen with 10,000 rovers, and when the largest queue paused to grow past eight million tiny frames.

### Greeting a rover with the station's position
A rover can't use corrections until it has the base station's position, which may come only every ten seconds. With `--greet`, it needn't wait.

    tmp/main --base 127.0.0.1:2102 --rovers 0.0.0.0:2101 --greet

As soon as a rover is accepted, it's sent the latest position frame (message 1005 or 1006) that the relay has forwarded, however old that is. If there's none, it gets no greeting, then or later. Its stream then starts as usual. A greeting counts as one frame in `sent`, and with an age limit it belongs to no epoch.

Once a frame from any other connection has been forwarded, that position is never a greeting again, since the other may be a different station in a different place. So after your station reconnects, rovers that join go ungreeted from its first frame until it next sends its position.

This has one limit. A rover that joins before the next station's first frame still gets the last one's position, and then the new one's corrections.

## What's proved, and what's only tested
A proof holds for every input, and a test only for the inputs that were tried. The numbers below are those of the ten rules in NOTES.md, which also has the finer rules that this page leaves out.

The proofs say what your rover may be sent. That it's sent anything at all, and how soon, is only tested. Each proof covers one part of the relay, and none runs all the way from your station's connection to your rover's. They trust Stet's checksum and server libraries, and the operating system.

1. **Your rover gets only good frames.** It's proved that the relay hands it nothing but whole frames with a good checksum, and that one damaged byte in a frame's contents or checksum is always noticed. That a frame is finished however slow the rover is, is only tested.
2. **Corrupt bytes cost you only the frames that they damaged.** It's proved that the relay finds every good frame, however the stream is cut into pieces, unless that frame starts inside another good one. The proof stops where the relay gives up on an unfinished frame that has good ones waiting behind it. While the station is connected, it's proved to give up only when the wait in NOTES.md is over and there's nothing left to read, and then to release the frames that began the wait, apart from any that start inside another. Each byte that's read is proved to end up in a good frame, be counted as corrupt or still be waiting. It's only tested that the relay acts when the wait is over, that it carries an unfinished frame over from one read to the next, and that a real frame with another inside it survives a 9600 baud link.
3. **Frames come in order, and once.** It's proved that one connection's frames are queued in order and once, and that without an age limit your rover is sent them in that order and none twice. That the last frames of a closing connection go just once is only tested. When your station reconnects, it's proved that an older connection's frames never follow a newer one's, unless the older was taken to be idle when the newer took over, and the newer has left. One is taken to be idle only if it holds no good frame and has just had nothing to read. It's only tested that the relay knows which connection is older, and notices in time when an idle one sends. So the order from your station to your rover is only tested across a reconnection, including when the base port overflows or the relay is paused. So are how long a new connection waits, how much that covers with and without a crowd of rovers, and that no more frames are left out than NOTES.md allows.
4. **A slow rover loses only its oldest frames.** It's proved that the queue holds as many of the newest frames as fit. Without an age limit, it's proved that your rover goes on with the oldest of its frames that's left, and that the frames that it skips count as lost and those written to it as sent. That the operating system doesn't hold many stale frames for it is only tested.
5. **Another rover costs yours nothing.** Without an age limit, it's proved that your rover loses no frame while those waiting for it fit in the queue, whatever other rovers do, and that no single read from the station can overfill the queue. That a slow rover never delays yours is only tested.
6. **Stations aren't mixed.** It's proved that the stream passes from one connection's frames to another's only if the first has left, or after a gap of ten seconds. It's also proved that frames are refused only to keep stations apart or frames in order, that they're then logged and reach no rover, and that no connection can pass for another. The proof goes by the frames that the relay has read. That your station keeps its place when the relay is slow to read it is only tested.
7. **With an age limit, epochs are whole and fresh.** It's proved that the stream is cut into epochs just as described here and in NOTES.md, and that the epoch that's chosen for your rover is whole and young enough. It's the oldest such epoch, so long as the clock hasn't gone back. It's proved that the rest of an epoch that your rover has begun is kept for it, that it's offered no other until it has had that, and that while it's connected each frame that it skips is counted once, apart from the epoch that it joined during. That these steps together put whole epochs on its connection, in order, is only tested, since that relies on no time passing between choosing an epoch and beginning it. It's also only tested that one epoch has left the machine before the next is chosen.
8. **An age limit costs a rover that keeps up no frames and no time.** This is only tested.
9. **Your rover gets at most one greeting, and gets it first.** It's proved that the greeting is the latest position from before your rover's stream starts, and that there's none without greetings turned on, or once another connection's frames have followed it. It's proved to be written in full before anything else, counted as one frame sent, and not begun once the relay has seen a shutdown. That it goes out at once, and is chosen by when your rover joined, is only tested.
10. **Greeting one rover changes nothing for another.** It's proved that a greeting changes nothing that rovers share. That other rovers' connections see no difference is only tested.

These are only tested too:
- The options take effect, and the queue has its default size.
- The station is read at the right pace, and the right connections get a place when either port is full.
- The timeouts and the shutdown work as NOTES.md says.
- The log has the right lines, no more often than it should. That includes the totals of `sent` and `lost`, and what a rover lost during its last write or wait.
- A rover's input is discarded, and HTTP, TLS and STUN are turned away from the base port.

Nothing tests that TCP drops a rover that has vanished without closing its connection. The ranges of the options are checked at startup, and counters are checked for overflow as the relay runs, but none of the ten rules rests on such a check.

## How much it can carry
These figures were measured by hand, with everything on one machine. One second's corrections (1,200 bytes) reached 10,000 rovers in 0.13 s, or 0.15 s with an age limit, and the relay used 110 MB. When they all connected at once, it took seven seconds for the last to join. When they joined one after another, each had its greeting within 0.03 s, even with the largest queue full.

A station that closed with 600 KB unread and reconnected lost nothing with 14,000 stalled rovers. It was refused only when the rovers' own buffers, on the same machine, left TCP so short of memory that the station's bytes stalled for more than 0.3 s.

## The code
`stet prove --thorough` checks the proofs, and `stet test --thorough --scripts` runs the tests. The modules in src/ are listed here in the order that a frame meets them.

| Job | Modules |
|-|-|
| Reading the options and opening the ports | `main` |
| Reading a station's connection | `base` |
| Finding its frames | `timed_scanner`, `scanner`, `frame`, `checksum` |
| Timing a new connection's wait | `turn`, with `lag` to measure it |
| Holding what connections share, in the parts below | `hub` |
| Numbering and listing connections | `roster` |
| Deciding who may send | `gate`, with `seat` (who is the base station) and `line` (who is next) |
| Keeping the latest position | `greeter` |
| Queueing frames | `queue`, with `backlog`, and for an age limit `epochs` and `followers` |
| Writing to a rover | `rover`, with `rover_frames` for no age limit and `rover_epochs` for one |
| Keeping losses from flooding the log | `pacer` |

The tests in src/scenes/ run the real program on a simulated network, and compare it with plain models. They have a file for each subject, and share the helpers in steps.tests. Those on the options and the ports are in src/main.tests. The scripts in test/ run the built relay on real sockets, with as many as 800 rovers, and share the helpers in relay.stet.
