# Survey correction stream relay

A TCP relay that passes RTCM 3 corrections from one base station to every connected rover. It forwards only frames with a good checksum, and finds its way back after corrupt bytes. A slow rover loses its oldest waiting frames whole, and delays nobody.

## Running it

    stet build
    tmp/main --base 127.0.0.1:2102 --rovers 0.0.0.0:2101

The base station connects to `--base` and sends its stream. Rovers connect to `--rovers` and listen. **There's no sign-in, so put `--base` on an address that only your base station can reach.**

To try it, run this in bash. It joins as a rover, sends a false start and an empty frame as the base station, and prints `d3 00 00 47 ea 4b`.

    exec 3</dev/tcp/127.0.0.1/2101; sleep 1
    printf '\xd3\x03\xff\xd3\x00\x00\x47\xea\x4b' >/dev/tcp/127.0.0.1/2102
    head -c 6 <&3 | od -An -tx1

`--queue-bytes` is how much may wait for a rover before it loses frames. The default is 32768, or about half a minute of corrections. Up to 4 KB that's being written, and what's already in the network's buffers, comes on top of that and is never dropped.

Losses go to standard error, at most every ten seconds for each connection, with totals when it ends. A stalled rover's are reported once it reads again or leaves. `lost` and `sent` count frames.

    base 2 sent corrupt bytes: skipped=3
    rover 1 fell behind: lost=5959
    rover 1 left: sent=41 lost=5959 reason="the server is stopping"

NOTES.md has the remaining rules, such as when a second base station may take over.

## What's proved
- Only a whole frame with a matching checksum can enter the queue. The checksum routine itself is only tested.
- Until it's told to give up on an unfinished frame, the scanner finds exactly the good frames, in order, however the stream is cut into pieces. It passes over a good frame only if that starts inside another good one. When it does give up, it returns the good frames that were waiting.
- The queue holds the newest frames, as many as fit its limit. A batch for a rover is whole, consecutive frames, from the oldest that's left at or after the one that it asked for. A rover's handler sends only such batches.
- A station is denied the base station's seat exactly when another holds it and has used it in the last ten seconds.

## What's only tested
The code around those parts: when the scanner gives up on a false start, that frames are queued only from the station with the seat, that each rover asks for the right frame next, that a write is finished and holds up no other rover, the counts of losses, timeouts and shutdown. src/main.tests runs the real program on a simulated network, and test/run.stet runs it on real sockets with 800 rovers, half of them stalled.

Measured by hand over loopback, one second's corrections (1,200 bytes) reached 10,000 rovers in 0.13 s, and the relay used 110 MB.

## The code
A frame passes through `base` (its connection), `timed_scanner`, `scanner`, `frame` and `checksum` (finding it), `hub` and `seat` (who may send), `backlog` (the queue that rovers share) and `rover` (writing it), all in src/.
