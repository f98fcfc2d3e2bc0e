# Notes

## Rules that must always hold
1. My rover only ever gets whole frames with a good checksum, exactly as the base station sent them.
2. Corrupt bytes cost me only the frames that they damaged, even if a false start byte claims the good frames behind it. That holds within the limits below.
3. I get frames in the order that they were sent, and none of them twice, however my base station reconnects.
4. If my rover falls behind, it loses only its oldest waiting frames, and it still gets the rest of the one that it has begun. With an age limit, read "epochs" for "frames".
5. Someone else's slow rover never delays mine, or costs me a frame.
6. While my base station is sending, no other station's frames get mixed into the stream.
7. With an age limit, my rover gets each epoch whole or not at all, for as long as it stays connected and the relay runs. It never begins one that's older than the limit.
8. With an age limit, a rover that keeps up gets every frame from its first epoch on, as soon as it would without one, whatever other rovers do. But rule 7 comes first: when the relay itself is too late for an epoch that it has accepted, even that rover skips it.
9. My rover gets at most one frame from before it joined, and only with `--greet`. That's a position frame, and it comes first, and whole. It's never one that another connection's frames have been forwarded after.
10. Greeting one rover changes nothing that another gets.

## Other rules
These are the ones that neither SPEC.md nor README.md gives.

### Frames
- The six reserved bits may be anything. The checksum alone decides.
- Of two frames that share bytes, the first wins. So if a frame's last byte is 0xD3 and is dropped, the next frame's start byte completes it, and that next frame is lost in its place.
- Good frames wait behind a false start for half a second, plus a millisecond for each byte that comes meanwhile, and then go out as soon as there's no input left to read. A start that only came to cover a good frame during that wait gets its own wait afterward, so a frame waits about three seconds at worst. There's no wait once the base station has left. So a real frame that holds a whole good frame, and then stalls for half a second or comes at well under 9600 baud, is lost, and the inner one is forwarded.

### The base port
- A base station is read at up to about 3 MB a second, so that rovers can keep up with a burst. Nothing is ever sent to it, and it's disconnected if it sends nothing for a minute.
- A connection that begins as HTTP, TLS or STUN is closed, so that a web page can't post frames.
- The port takes 16 connections at a time. When it's full, one that isn't the base station is dropped to make room, normally once it has had five seconds. That happens with exactly 16 too, even if it costs frames that the connection had still to send.

### Reconnecting
- A new connection's 0.3 s are for catching up on the base station and on every older connection, and cover about 800 KB of noise on each. Only its first frame waits, and idle connections delay nothing. The time in which the relay is behind on good frames doesn't count, from forwarding some until it gets to the input that was waiting behind them. But a base station that has been read 800 KB further gets no extra time, so a second station is refused even if the first sends faster than it's read.
- If the relay is held up until 0.3 s or more past the end of that wait, or the wait has taken ten seconds, it starts again, once.
- Of several connections that are waiting, the oldest goes first. If they've used up the 0.3 s, those behind it get up to 0.05 s more for it to send and leave.
- Order comes before delivery. When a connection becomes the base station, it overtakes each older one that still has input, holds a good frame behind a false start, or is waiting for a place in the port. An overtaken connection is disconnected at its next good frame. So is one that's older than a base station that's still connected, as soon as the relay has caught up on that. Frames are left out for the sake of order only in that last case, when the 0.3 s wasn't enough, or when more than 16 connections are open or waiting.

### Rovers
- A rover starts with the next frame to be forwarded once it has been accepted. Whatever it sends is discarded, even an NTRIP request.
- It's never disconnected for being slow, or because there's no base station. One that has stopped reading keeps its place for as long as its system still answers. But one that has closed its sending side is disconnected after a minute with nothing to send it.
- The rovers' port takes as many as fit in the machine's memory and files. Neither port has a limit of the relay's own for each address, so one address on a private network can hold every rover's place.

### Epochs
These apply only with `--max-age-ms`.
- A frame's time is when the relay accepts it for forwarding, which is after any wait behind a false start or for another connection. It begins a new epoch if it comes the epoch gap or more after the frame before it, or a second or more after the present epoch's first frame, or would take that epoch past 4,096 bytes. Epochs are the same for every rover.
- A rover begins an epoch when the relay hands its first byte to the system. It then gets all of it, including frames that come later, however old the epoch grows and even if the queue overflows.
- Its next epoch is chosen only once the system has sent the one before, or its greeting, which needn't have been acknowledged. That's the oldest one that's young enough and whose first frame still fits in `--queue-bytes`, or else the next to come. One that's exactly as old as the limit is young enough.
- Each skipped frame counts once as lost, apart from the rest of the epoch that the rover joined during. When it leaves, the epochs that it could no longer have begun count as lost. Those that it could have, and the rest of the one that it had begun, count as neither lost nor sent.

### Greetings
These apply only with `--greet`.
- A position frame is a good frame with at least two bytes of payload, whose first twelve bits are 1005 or 1006. The two rank alike, and nothing else in a payload is decoded.
- A position is a greeting even if it has left the queue, no rover got it, or its station has gone. A frame that was refused or left out is no greeting, and ends none.
- A greeting counts in `sent` only once it has been written. The frames between it and the rover's start don't count as lost.

### Stopping
- On SIGTERM, no more frames are begun, so an epoch may end early, between frames. A rover has a little over three seconds to take every frame that was begun or counted as sent, whatever it sends meanwhile. One that can't may be reset.
- A shutdown doesn't wait for a rover whose system has acknowledged its frames, even if the rover hasn't read them. On Linux it still reads every frame and then a clean close, though its later writes fail. Another system may drop the unread frames if the rover sends.
