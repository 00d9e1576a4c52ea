# replayer

Replays recorded market feeds to subscribers over TCP, merged by timestamp. SPEC.md says what it's for.
