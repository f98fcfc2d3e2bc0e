# Reviews

## 2027-01-06, at fd84fb9
One small bug, which shows only in a shutdown.

### Bug: a shutdown cuts a slow rover off mid-frame before its three seconds are up
- **Input.** Use the default options. A rover connects with `SO_RCVBUF` 1024 and `TCP_MAXSEG` 536, and doesn't read yet. After 0.2 s the station sends four 1,000-byte frames in one write, and 0.9 s later the relay gets SIGTERM. The rover sends a GGA position line at 0.4, 1.4 and 2.4 s after the signal, and starts reading at 2.6 s.
- **Right answer.** Whole frames, here all 4,000 bytes, and then a clean close. NOTES.md gives rovers "a little over three seconds" to take the rest of the frames that were begun.
- **What it did.** In five runs of five, the relay exited at 2.2 s. The rover got 1,072 bytes, which is one frame and 72 bytes of the next, and then a reset. The log said `sent=4 lost=0`. The rover gets all 4,000 if it sends nothing, or starts reading at 1.9 s. It wasn't seen with an age limit.

### For the owner to decide
These follow from the ticket, README.md or NOTES.md, so they aren't counted as bugs. Each was seen, and could hurt a user. The worst are first. P is a position frame, and M is any other.

1. **A greeting can still pair one station's position with another's corrections.** Station A sends P1 and leaves. Station B sends M3 and M4 and leaves, with no position yet. A rover joins, and B reconnects and sends M5. The rover gets P1, M5, and could survey from the wrong place. The same happens if it joins before B's first frame, or once B has been quiet for ten seconds. This bears on the open question in NOTES.md. Should a position be forgotten once another connection's frames have been forwarded?
2. **Whoever reaches the base port first is the station.** A stranger sent one position. The real station was then refused, and the next rover was greeted with the stranger's. With `--greet`, piping the rovers' port into a free base port does the same: the greeting goes round about 800 times a second, and keeps the real station out.
3. **A station whose link dies silently is locked out for ten seconds.** With its old connection still open, it sent a frame on a new one each second, and the first nine were refused.
4. **Late bytes on an old connection count as new, even if the newer connection hasn't left.** The old one sends M1. After 10.3 s a new one sends P3, and after 10.3 s more P2 arrives on the old one. Rovers get M1, P3, P2, the greeting becomes P2, and the new connection is refused at its next frame. README.md and NOTES.md give this limit only for when the newer one "has left".
5. **The age limit doesn't help a rover that stalls with ordinary buffers.** With `--max-age-ms 1500` and one 1,000-byte epoch a second, a rover that read nothing for 20 s then got all 20 epochs.
6. **One address can take every rover's place.** With 256 files allowed, 144 silent connections shut out the next rover. With no frames coming, they still did so three seconds after they had all closed.
7. **A stall can turn part of a payload into a frame.** A frame that held a whole position frame stalled for 0.7 s. It was lost, and the inner one was forwarded and became the greeting.
8. **A dropped last byte of 0xD3 costs the next frame,** which was undamaged.

### What else was tried
All of it ran on the built program, over loopback, and showed nothing wrong.
- 450 random streams with flipped bits, cut frames, false starts, repeats, frames inside frames and reserved bits, sent in random pieces and compared with a separate scanner.
- About 1,800 different openings on the base port, and HTTP posts that were split or had URLs of up to 500 KB.
- 3,000 quick reconnections, resets, and a relay that was paused meanwhile.
- Floods of noise from 14 strays on the base port, and of input from 200 rovers.
- Slow rovers joining at random with `--greet`, at the smallest queue and at both ends of the age limit, with epochs of exactly 4,096 bytes. Their `sent` counts matched what they got.
- Twelve million empty frames through the largest queue. That took 29 s, and the 64 MB queue used about 570 MB of memory.
- 5,000 rovers at once, 20,000 that came and went, low limits on files, a log that nobody read, and bad options.
- A run of 17 minutes with stalled, slow, talking and half-closed rovers, with and without an age limit.

## 2027-01-07, at 34ec446
One more small bug, which takes a crowd of rovers. The code hasn't changed since the review above, so its bug and its eight gaps still stand.

### Bug: with many rovers, a station that reconnects is refused as a second station
- **Input.** Use the default options, with 800 rovers that don't read and one that does. The station sends a frame. Half a second later it sends 1,000 good frames of 200 bytes in one write and closes. It reconnects at once, and sends one more frame.
- **Right answer.** The new connection becomes the base station, and its frame is forwarded after the others. The first connection had closed, and NOTES.md says that the catching up "covers most of a megabyte on each, or about 800 KB as measured", with no word on rovers. With no rovers but the reader, or with 100 more, 600 KB works.
- **What it did.** In five runs of five, with and without an age limit, the last frame reached nobody, and the station was disconnected. The log said `refused, since another is sending`, though there was only one station. The earlier frames all came, in order.
- **More rovers need less input.** It took 60 KB with 3,000, and 30 KB with 10,000. With 10,000, a station that sent one second's corrections as eight 150-byte frames, each on its own connection, lost the last one or two in five tries of five. With 5,000 it lost none.

### For the owner to decide
As above, these follow from README.md or NOTES.md, and each was seen. The worst are first, and the numbers go on from the last review's.

9. **The age limit lets old corrections through after a hold-up, with no warning.** With `--max-age-ms 1500`, the relay was paused for 65 s while the station sent a frame each second. A rover then got all 65, and no loss was logged. README.md says that the age counts from when a frame is accepted, but also that epochs are skipped "if the relay is held up", which could be read as covering this. In a pause of 10 s, a rover that connected after the last frame was sent still got six of them, without `--greet`. A backlog that the station sends in one burst counts as fresh too.
10. **A second station can take over during a quick reconnection.** Station A is sending. B connects and sends a frame, and 0.1 s later A closes, reconnects at once and sends. B became the base station, and A was refused. A connected rover went from A's corrections straight to B's. This needs only a spare station that keeps retrying.
11. **With an age limit, a rover can get half a measurement as a whole epoch.** One write held four frames, with a three-byte false start after the second. A rover that joined 0.3 s later got just the last two. It needs no corruption on a 9600 baud link, where a 250-byte frame takes longer than the default gap. There, a rover that joined after the first of three such frames got the other two.
12. **A station that opens its new connection before it closes the old one is refused.** It sent a frame on the new one, and closed the old one 0.5 s later. That frame was lost, and the station was left with no connection.
13. **A rover that has closed its sending side is dropped in a station's outage,** after 61 s. One that's still open both ways stays.
14. **Fifteen silent connections can cost a starting station its place.** As the sixteenth, it sent only NMEA lines at first, and was disconnected after five seconds, though no newcomer was waiting.

### What else was tried
All of it ran on the built program, over loopback, and showed nothing wrong.
- Bursts of 50 KB to as many as 2,000 rovers, at three sizes of frame and of queue, with and without an age limit.
- Stations that reset with frames unread or behind a false start, waited 57 s before their first frame, sent only NMEA for 70 s, or opened with an NTRIP `SOURCE` line.
- HTTP, TLS and STUN openings in the middle of a stream, and TCP urgent data on both ports.
- A station that connected while 200 strays kept refilling the base port, or while thousands of callers flooded a full rovers' port with only 256 files allowed.
- A memory limit of 32 MB with a full port of stalled, talking rovers. Memory also stayed level through 54,000 false starts and 10,000 rovers that came and went.
- SIGTERM and SIGINT with 10,000 stalled rovers, which took 3.8 to 4.0 s. Twenty restarts on the same ports, half of them after a kill.
- A second copy on the same ports, one address for both ports, IPv6, and a log on a full disk.
