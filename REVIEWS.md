# Reviews

## 2027-01-06, at fd84fb9
One small bug, which shows only in a shutdown.

### Bug: a shutdown cuts a slow rover off mid-frame before its three seconds are up
- **Input.** Use the default options. A rover connects with `SO_RCVBUF` 1024 and `TCP_MAXSEG` 536, and doesn't read yet. After 0.2 s the station sends four 1,000-byte frames in one write, and 0.9 s later the relay gets SIGTERM. The rover sends a GGA position line at 0.4, 1.4 and 2.4 s after the signal, and starts reading at 2.6 s.
- **Right answer.** Whole frames, here all 4,000 bytes, and then a clean close. NOTES.md gives rovers "a little over three seconds" to take the rest of the frames that were begun.
- **What it did.** In five runs of five, the relay exited at 2.2 s. The rover got 1,072 bytes, which is one frame and 72 bytes of the next, and then a reset. The log said `sent=4 lost=0`. The rover gets all 4,000 if it sends nothing, or starts reading at 1.9 s. It wasn't seen with an age limit.

### For the owner to decide
These follow from the ticket, README.md or NOTES.md, so they aren't counted as bugs. Each was seen, and could hurt a user. The worst are first. P is a position frame, and M is any other.

1. **A greeting can still pair one station's position with another's corrections.** Station A sends P1 and leaves. Station B sends M3 and M4 and leaves, with no position yet. A rover joins, and B reconnects and sends M5. The rover gets P1, M5, and could survey from the wrong place. The same happens if it joins before B's first frame, or once B has been quiet for ten seconds. This bears on the open question in NOTES.md. Should a position be forgotten once another connection's frames have been forwarded?
2. **Whoever reaches the base port first is the station.** A stranger sent one position. The real station was then refused, and the next rover was greeted with the stranger's. With `--greet`, piping the rovers' port into a free base port does the same: the greeting goes round about 800 times a second, and keeps the real station out.
3. **A station whose link dies silently is locked out for ten seconds.** With its old connection still open, it sent a frame on a new one each second, and the first nine were refused.
4. **Late bytes on an old connection count as new, even if the newer connection hasn't left.** The old one sends M1. After 10.3 s a new one sends P3, and after 10.3 s more P2 arrives on the old one. Rovers get M1, P3, P2, the greeting becomes P2, and the new connection is refused at its next frame. README.md and NOTES.md give this limit only for when the newer one "has left".
5. **The age limit doesn't help a rover that stalls with ordinary buffers.** With `--max-age-ms 1500` and one 1,000-byte epoch a second, a rover that read nothing for 20 s then got all 20 epochs.
6. **One address can take every rover's place.** With 256 files allowed, 144 silent connections shut out the next rover. With no frames coming, they still did so three seconds after they had all closed.
7. **A stall can turn part of a payload into a frame.** A frame that held a whole position frame stalled for 0.7 s. It was lost, and the inner one was forwarded and became the greeting.
8. **A dropped last byte of 0xD3 costs the next frame,** which was undamaged.

### What else was tried
All of it ran on the built program, over loopback, and showed nothing wrong.
- 450 random streams with flipped bits, cut frames, false starts, repeats, frames inside frames and reserved bits, sent in random pieces and compared with a separate scanner.
- About 1,800 different openings on the base port, and HTTP posts that were split or had URLs of up to 500 KB.
- 3,000 quick reconnections, resets, and a relay that was paused meanwhile.
- Floods of noise from 14 strays on the base port, and of input from 200 rovers.
- Slow rovers joining at random with `--greet`, at the smallest queue and at both ends of the age limit, with epochs of exactly 4,096 bytes. Their `sent` counts matched what they got.
- Twelve million empty frames through the largest queue. That took 29 s, and the 64 MB queue used about 570 MB of memory.
- 5,000 rovers at once, 20,000 that came and went, low limits on files, a log that nobody read, and bad options.
- A run of 17 minutes with stalled, slow, talking and half-closed rovers, with and without an age limit.
