# Survey correction stream relay

A TCP relay for RTCM 3 corrections, from one base station to many rovers. See SPEC.md.
