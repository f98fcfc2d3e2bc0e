# Notes

## Open questions
- **May a base port with exactly 16 connections drop one?** It does, to keep a place free for the base station: one that has had five seconds without getting the seat goes when it next sends anything but a whole good frame. Any frames that it had still to send are lost, though the port was only full, and not over. The alternative is to drop it only once a 17th has been turned away.

## Rules that must always hold
1. My rover only ever gets whole frames with a good checksum, exactly as the base station sent them.
2. Corrupt bytes cost me only the frames that they damaged, even if a false start byte claims the good frames behind it. That holds within the limits below.
3. I get frames in the order that they were sent, and none of them twice, however my base station reconnects.
4. If my rover falls behind, it loses only its oldest waiting frames, and it still gets the rest of the one that it has begun.
5. Someone else's slow rover never delays mine, or costs me a frame.
6. While my base station is sending, no other station's frames get mixed into the stream.

## Other rules
### Frames
- The six reserved bits may be anything. The checksum alone decides.
- Of two frames that share bytes, the first wins. So if a frame's last byte is 0xD3 and is dropped, the next frame's start byte completes it, and that next frame is lost in its place.
- Good frames wait behind a false start for half a second, plus a millisecond for each byte that comes meanwhile, and then go out as soon as there's no input left to read. A start that only came to cover a good frame during that wait gets its own wait afterward, so a frame waits about three seconds at worst. There's no wait once the base station has left.
- So a real frame that holds a whole good frame, and then stalls for half a second or comes at well under 9600 baud, is lost, and the inner one is forwarded.

### Reconnecting
- If a station closes one connection before it opens the next, no frame from the first follows one from the second, at any rate and however long the relay was held up. README.md gives the one limit, which is bytes that the network holds back.
- Before a connection becomes the base station, the relay spends up to 0.3 s catching up on the present one and on every older connection. That covers most of a megabyte on each, or about 800 KB as measured. If the relay is held up until 0.3 s or more past the end of that time, it starts the time again, once.
- Order comes before delivery. An older connection that still has input after that, or a good frame behind a false start, is overtaken. So is one that was still waiting for a place in the port. Its frames are left out from then on, and it's disconnected at the first.
- Frames are left out for the sake of order only when more than 16 connections are open or waiting, or when the 0.3 s wasn't enough. A connection whose frames were read and left out is logged as refused.
- Noise on older connections delays a new station's first frame by 0.3 s at most, and its later frames not at all. Idle connections delay nothing.
- Of several connections that are waiting, the oldest goes first. If they've used up the 0.3 s, those behind it get up to 0.05 s more for it to send and leave.
- An older connection that was idle may still become the base station once the newer has left.

### Connections
- There's no sign-in on either port, and no limit of the relay's own for each address. Whoever can reach the base port may be the base station, and one address on a private network can hold every rover's place.
- A rover starts with the next frame to be forwarded once it has been accepted, and gets none from before it connected.
- A rover stays connected while there's no base station. But one that has closed its sending side is disconnected after a minute with nothing to send it.
- A rover is never disconnected for being slow. One that has stopped reading keeps its place for as long as its system still answers.
- Whatever a rover sends is discarded, even an NTRIP request. Nothing is ever sent to the base station.
- A base station that sends nothing for a minute is disconnected.
- The base station is read at up to about 3 MB a second, so that rovers can keep up with a burst.
- On SIGTERM, no more frames are begun, and rovers get a little over three seconds to take the rest of those that have been. One that can't is reset. The relay has stopped within four.
- A connection to the base port that begins as HTTP, TLS or STUN is closed, so that a web page can't post frames.
- A connection becomes the base station with its first good frame. Any other that sends a good frame is then disconnected, unless the first has left or has sent no good frame for ten seconds, in which case it takes over.
- The base port takes 16 connections at a time. When it's full, one that isn't the base station is dropped to make room, normally once it has had five seconds.
- The rovers' port takes as many as fit in the machine's memory and files.
