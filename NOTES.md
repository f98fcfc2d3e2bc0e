# Notes

## Open questions
- **Should a shutdown wait for a rover whose system has its frames, but which hasn't read them?** The relay can't tell that from a rover that has read them, so it would make most shutdowns take three seconds. It closes that connection without waiting. On Linux the rover still reads every frame and then a clean close, though its later writes fail. Another system may drop the unread frames if the rover sends.

## Rules that must always hold
1. My rover only ever gets whole frames with a good checksum, exactly as the base station sent them.
2. Corrupt bytes cost me only the frames that they damaged, even if a false start byte claims the good frames behind it. That holds within the limits below.
3. I get frames in the order that they were sent, and none of them twice, however my base station reconnects.
4. If my rover falls behind, it loses only its oldest waiting frames, and it still gets the rest of the one that it has begun. With an age limit, read "epochs" for "frames".
5. Someone else's slow rover never delays mine, or costs me a frame.
6. While my base station is sending, no other station's frames get mixed into the stream.
7. With an age limit, my rover gets each epoch whole or not at all, for as long as it stays connected and the relay runs. It never begins one that's older than the limit.
8. With an age limit, a rover that keeps up gets every frame from its first epoch on, as soon as it would without one, whatever other rovers do. But rule 7 comes first: when the relay itself is too late for an epoch that it has accepted, even that rover skips it.
9. My rover gets at most one frame from before it joined, and only with `--greet`. That's a position frame, and it comes first, and whole. It's never one that another connection's frames have been forwarded after.
10. Greeting one rover changes nothing that another gets.

## Other rules
### Frames
- The six reserved bits may be anything. The checksum alone decides.
- Of two frames that share bytes, the first wins. So if a frame's last byte is 0xD3 and is dropped, the next frame's start byte completes it, and that next frame is lost in its place.
- Good frames wait behind a false start for half a second, plus a millisecond for each byte that comes meanwhile, and then go out as soon as there's no input left to read. A start that only came to cover a good frame during that wait gets its own wait afterward, so a frame waits about three seconds at worst. There's no wait once the base station has left.
- So a real frame that holds a whole good frame, and then stalls for half a second or comes at well under 9600 baud, is lost, and the inner one is forwarded.

### Reconnecting
- If a station closes one connection before it opens the next, no frame from the first follows one from the second, at any rate and however long the relay was held up. README.md gives the one limit, which is bytes that the network holds back.
- Before a connection becomes the base station, the relay spends up to 0.3 s catching up on the present one and on every older connection. That covers most of a megabyte of noise on each, or about 800 KB as measured. If the relay is held up until 0.3 s or more past the end of that time, or the wait has taken ten seconds, it starts the time again, once.
- That time leaves out the time for which the relay is behind on good frames, from forwarding some until it gets to the input that was waiting behind them. So however many rovers there are, a station that closes with up to 600 KB of good frames unread, and then reconnects, has all its frames forwarded in order. Reads that bring only noise, and gaps in which nothing has come, still count.
- A base station that has been read 800 KB further gets no extra time, so a second station is refused even if the first sends faster than it's read.
- Order comes before delivery. An older connection that still has input after that, or a good frame behind a false start, is overtaken. So is one that was still waiting for a place in the port. Its frames are left out from then on, and it's disconnected at the first.
- Frames are left out for the sake of order only when more than 16 connections are open or waiting, when the 0.3 s wasn't enough, or when a newer base station is still connected. A connection whose frames were read and left out is logged as refused.
- Noise on older connections delays a new station's first frame by 0.3 s at most, and its later frames not at all. Idle connections delay nothing.
- Of several connections that are waiting, the oldest goes first. If they've used up the 0.3 s, those behind it get up to 0.05 s more for it to send and leave.
- An older connection never becomes the base station while a newer one that has been the base station is still connected, however quiet that is. It's disconnected at its next good frame, as soon as the relay has caught up on the newer one, and logged as refused.
- An older connection that was idle may still become the base station once the newer has left.

### Epochs
These apply only with `--max-age-ms`.
- A frame's time is when the relay accepts it for forwarding, which is after any wait behind a false start or for another connection. An epoch's age is the time since its first frame's. So input that waited unread, or that a station sends late, counts as new.
- The first frame begins an epoch. So does one that comes the epoch gap or more after the frame before it, or a second or more after the present epoch's first frame, or from a different connection than the frame before it, or that would take the present epoch past 4,096 bytes. Epochs are the same for every rover.
- A rover begins an epoch when the relay hands its first byte to the system. It goes on with the oldest that's young enough, or waits for the next. One that's exactly as old as the limit is young enough.
- Once it has begun an epoch it gets all of it, including frames that come later, however old the epoch grows and even if the queue overflows.
- An epoch that it hasn't begun, and whose first frame no longer fits in `--queue-bytes`, is skipped whole.
- Its next epoch is chosen only once the system has sent the one before, which needn't have been acknowledged.
- No frame is held back until its epoch is complete.
- A rover that joins partway through an epoch starts with the next, and the frames that it passes over don't count as lost. Every other skipped frame counts once.
- When a rover leaves, the epochs that it could no longer have begun count as lost. Those that it could have, and the rest of the one that it had begun, count as neither lost nor sent.
- A shutdown may end an epoch early, between frames.

### Greetings
These apply only with `--greet`.
- A position frame is a good frame with at least two bytes of payload, whose first twelve bits are 1005 or 1006. The two rank alike, and nothing else in a payload is decoded.
- As soon as a rover is accepted, it's sent the latest position frame that was forwarded, however old it is, and even if it has left the queue, no rover got it, or its station has gone. A frame that was refused or left out wasn't forwarded.
- Once a frame from any other connection has been forwarded, that position is never a greeting again. That goes for a reconnection too. A frame that's refused or left out changes nothing.
- A rover that has no greeting when it's accepted gets none later.
- A greeting counts as one frame in `sent` once it has been written. The frames between it and the rover's start don't count as lost.
- With an age limit, a greeting belongs to no epoch, so it's sent alone and whatever its age. The rover's first epoch is chosen only once the system has sent it.

### Connections
- There's no sign-in on either port, and no limit of the relay's own for each address. Whoever can reach the base port may be the base station, and one address on a private network can hold every rover's place.
- A rover starts with the next frame to be forwarded once it has been accepted, or with an age limit the next epoch, and apart from a greeting gets none from before it connected.
- A rover stays connected while there's no base station. But one that has closed its sending side is disconnected after a minute with nothing to send it.
- A rover is never disconnected for being slow. One that has stopped reading keeps its place for as long as its system still answers.
- Whatever a rover sends is discarded, even an NTRIP request. Nothing is ever sent to the base station.
- A base station that sends nothing for a minute is disconnected.
- The base station is read at up to about 3 MB a second, so that rovers can keep up with a burst.
- On SIGTERM, no more frames are begun, and a rover has a little over three seconds to take every frame that was begun or counted as sent, whatever it sends meanwhile. One that can't may be reset. The relay has stopped within four, and sooner once every rover's system has acknowledged its frames.
- A connection to the base port that begins as HTTP, TLS or STUN is closed, so that a web page can't post frames.
- A connection becomes the base station with its first good frame. Any other that sends a good frame is then disconnected, unless the first has left or has sent no good frame for ten seconds, in which case it takes over, as far as the rules on reconnecting allow.
- The base port takes 16 connections at a time. When it's full, one that isn't the base station is dropped to make room, normally once it has had five seconds. That happens with exactly 16 too, even if it costs frames that the connection had still to send.
- The rovers' port takes as many as fit in the machine's memory and files.
