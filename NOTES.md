# Notes

## Open questions
- **Must the six reserved bits be zero?** The spec doesn't say, so they may be anything, and the checksum alone decides.
- **How long may a false start hold up the good frames that it covers?** Until the bytes that it claims have arrived, it looks just like a real frame with another frame in its payload. The relay waits half a second, plus a millisecond for each byte that comes meanwhile, and then gives up as soon as there's no input left to read. A start that only came to cover a good frame during that wait gets its own wait afterward, so a frame waits about three seconds at worst. The relay doesn't wait once the base station has left. So a real frame that holds a whole good frame, and then stalls for half a second or comes at well under 9600 baud, is lost, and the inner one is forwarded. The alternative is to wait for up to 1,028 more bytes, however long they take.
- **Does "always receives the rest" cover a shutdown?** A rover that can't finish its frame within a little over three seconds is reset. The alternative is a relay that one stalled rover can keep from stopping.
- **Who may be the base station?** Whoever can reach the base port. Base stations send a bare stream, so there's no sign-in.
- **Should rovers be limited?** Anyone who can reach the rovers' port can hold places there for good, and one address on a private network can hold them all. A limit for each address would also turn away a crew behind one router.
- **May two frames share bytes?** The first one wins. So if a frame's last byte is 0xD3 and is dropped, the next frame's start byte completes it, and that next frame is lost in its place. That's an exception to rule 2. The alternative is to look for frames inside good ones.
- **Will a base station ever open a thousand connections a second?** If it overflows the base port that way, some connections are turned away and others may be relayed out of order. That's an exception to rule 3. The alternative is to refuse any that comes before the last was read to its end.

## Rules that must always hold
1. My rover only ever gets whole frames with a good checksum, exactly as the base station sent them.
2. Corrupt bytes cost me only the frames that they damaged, even if a false start byte claims the good frames behind it.
3. I get frames in the order that they were sent, and none of them twice.
4. If my rover falls behind, it loses only its oldest waiting frames, and it still gets the rest of the one that it has begun.
5. Someone else's slow rover never delays mine, or costs me a frame.
6. While my base station is sending, no other station's frames get mixed into the stream.

## Other rules
- A rover starts with the next frame to be forwarded once it has been accepted, and gets none from before it connected.
- A rover stays connected while there's no base station. But one that has closed its sending side is disconnected after a minute with nothing to send it.
- A rover is never disconnected for being slow. One that has stopped reading keeps its place for as long as its system still answers.
- Whatever a rover sends is discarded, even an NTRIP request. Nothing is ever sent to the base station.
- A base station that sends nothing for a minute is disconnected.
- The base station is read at up to about 3 MB a second, so that rovers can keep up with a burst.
- On SIGTERM, no more frames are begun, and rovers get a little over three seconds to take the rest of those that have been. The relay has stopped within four.
- A connection to the base port that begins as HTTP, TLS or STUN is closed, so that a web page can't post frames.
- A connection becomes the base station with its first good frame. Any other that sends a good frame is then disconnected, unless the first has left or has sent no good frame for ten seconds, in which case it takes over. The relay first spends up to 0.3 s catching up on the first one's input, which covers about a megabyte. Of several that are waiting, the oldest connection goes first.
- The base port takes 16 connections at a time. When it's full, one that isn't the base station is dropped to make room, normally once it has had five seconds.
- The rovers' port takes as many as fit in the machine's memory and files.
