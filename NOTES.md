# Notes

## Open questions
None.

## Rules that must always hold
1. I get my messages in timestamp order. Equal timestamps come in the order of their files on the
   command line, and then in their order within the file.
2. After `SUBSCRIBE`, I never get a message before the start of my replay, plus its offset from the
   first timestamp divided by the speed, plus the pauses.
3. I get every message of my instruments once, however the operator pauses, resumes or changes speed.
   If I asked for a window, that's every one in it. For one that I added, see rule 11.
4. My sequence numbers rise by exactly one for each message.
5. Each time that I fall behind, I'm warned before I'm cut off, whoever else is connected. I'm cut off
   only if my backlog passes the limit, and then I'm told the last sequence number that I was sent.
6. When I reconnect with the last number that I got, I carry on with the very next message.
7. Only an operator can pause, resume, change speed or seek.
8. My window has exactly the messages that a whole replay has between those times, in the same order.
   No command or reconnect gets me one from outside it.
9. However slowly I read, my warm-up never gets me warned or cut off, and uses up none of my
   rehearsal's time. The warm-up is over when the server begins to write `LIVE`.
10. After `LIVE`, no message comes before its offset from that line's timestamp, divided by the speed,
    with pauses added.
11. Once I'm told `ADDED`, I get each of that instrument's messages from that timestamp on, once, and
    none of them early. A window's times still apply.
12. My `ADD` changes nothing for any other subscriber, except that it uses room that others may ask for.
13. Any token that the server accepts at startup can sign in, and no other can.
14. Once I'm told `OK`, no other subscriber's stalling or adding ends my connection.

## Other rules
### Adding an instrument
- `ADDED` gives the earliest timestamp that hadn't yet become due when the server took the request,
  however far behind the subscriber is, and even if that's past the day or the window. On a clock that
  has run to the largest timestamp, it's one more than that.
- That's a nanosecond past the clock's time, unless the clock has stood still since it was set: by
  subscribing, a seek, a warm-up or a resume. Then it's that time, so an added instrument has no warm-up.
  A resume between two messages with one timestamp, whatever their instruments, leaves that one due.
- If a resume has turned the clock back to before the timestamp that an instrument was added from,
  another `ADD` of it gives that timestamp again.
- An `ADD` is taken when it arrives, even while the subscriber's socket is full. Its `ADDED` or `FULL`
  comes after the `SEEK` of any earlier seek, and every answer comes before that of any later one.
- An added instrument lasts through resumes, with the same first timestamp, even if its `ADDED` was lost
  with the connection. An answer isn't sent again. After a new seek, the instrument is like those that
  were asked for at the start, warm-up and all. A `SEEK` that a resume repeats isn't a new seek, though
  it looks the same. So it doesn't bring the instrument's earlier messages, and leaves no gap for them.
- Adding one that the subscriber already has always gets `ADDED`, and changes none of its messages. Like
  any `ADDED` that comes after `END`, it's followed by another `END`. `UNKNOWN` and `FULL` aren't.
- A request is `ADD` and one name, in a whole line of up to 256 bytes without its LF or CR LF. Any other
  line that a subscriber sends is ignored. A name that isn't UTF-8 is unknown, and is sent back as it is.
- Once about 32 KB of answers are waiting behind a full socket, the server reads no more from that
  subscriber until it reads. If memory is short, that may be 2 KB. No request is lost, though it's taken
  later, and a subscriber that sends hundreds of KB of them has to read too, or its own write may block.
- A request has no effect, and may get no answer, once the connection has been taken over or the server
  has begun to write `CUT`.

### Windows
- A window's times may lie outside the recorded day. Unless FROM ≤ START ≤ UNTIL, it's a bad request,
  whatever its instruments. Its speed, instruments and refusals are otherwise those of `SUBSCRIBE`.
- A warm-up's messages are all due at once, and are never backlog. A long one holds up nobody else.
- `LIVE` follows every warm-up, even an empty one, and `END` never comes before it. It gives START, or
  the first timestamp of all the feeds if that's later. The clock stands at that time until the server
  begins to write the line, and doesn't wait for the subscriber to read it.
- A subscriber that's sent `LIVE` has caught up, so it's warned afresh if it falls behind.
- A pause holds a window's clock, but not its warm-up or `LIVE`. The operator's speed replaces the
  window's, even during the warm-up.
- A seek never widens a window. Its time is moved up to FROM or to the first timestamp, if either is
  later, and `SEEK` gives the result, even if that's past UNTIL. Then come any warm-up from that time
  on, `LIVE` with the later of that time and START, and the rest. `SEEK 0` repeats the whole window.
- A resume keeps the window. Unless its number is that of a message past both the warm-up and the
  latest seek, it gets what's left of the warm-up and then `LIVE` again, and its clock waits for that.

### Every subscription
- Each subscriber has its own clock. After `SUBSCRIBE` it starts at once, at the first timestamp of all
  the feeds. To start several together, the operator pauses, lets them subscribe, seeks if need be,
  and resumes.
- The operator's speed replaces that of every subscription that exists. One that's made later has the
  speed that it asks for, and isn't affected by an earlier seek either.
- After a seek, "never early" and "timestamp order" both start again from the time that was sought.
  The subscriber is told, and its sequence numbers carry on.
- A subscriber's backlog is its messages that are due and that the server hasn't begun to write. The
  batch that it's writing (about 32 KB of recorded lines) doesn't count, nor does what the system has
  buffered, and `SLOW` and `CUT` arrive behind those. So a subscriber can be some hundreds of KB (about
  9,000 short messages) behind before any is counted, however low the limits are.
- A backlog counts even if the server caused it. If the server is held up for long enough that more
  than the limit becomes due, a subscriber that was keeping up can be cut off.
- A backlog is only judged while the subscriber's socket is full, at once and then every tenth of a
  second. Within the limit, a subscriber may stop reading for as long as it likes.
- A subscriber is warned once, and again only after it has caught up. That's when the server has written
  all that was due when it last looked, and the backlog wasn't found over the warning's mark meanwhile.
- A warning waits behind what the subscriber hasn't read, so it can come too late to act on. `CUT` may be
  the very next line.
- One that's cut off or taken over has ten minutes to read each of its last writes, and ten more to
  close the connection, and is then dropped. It can still resume.
- A pause lasts until `RESUME`, through any `SPEED` or `SEEK`, and outlasts the operator's connection.
- A pause stops more messages from becoming due. A backlog from before it is still sent.
- A seek skips any backlog. A seek to before the first timestamp goes to the first timestamp.
- A subscription can be resumed however its connection ended, even if that's still open, in which
  case the old connection is closed. The number can be any up to the latest one that was sent.
  After a resume, the messages beyond its number count as not yet sent.
- On a resume that isn't sent `LIVE`, a clock that has passed the next message is turned back to it, so
  the subscriber starts without its old backlog.
- Commands also apply to subscriptions that are waiting to be resumed. A resume from at or before the
  latest seek starts with that `SEEK`, and numbers what follows from the number that was given. So
  messages that were lost before the seek leave no gap, and a number can come to stand for another one.
- The 10,000 subscriptions that were left most recently can be resumed. None survives a restart.
- A subscriber that closes its sending side has left, once it has been sent what's due, which includes
  a whole warm-up, its `LIVE` and the answers to its requests. If more was still to come, as it may be
  for `nc -N`, the connection closes with no `END` or `ERROR`.

### The server and its feeds
- The server is for a trusted network. Anyone who can connect can subscribe, with no token or quota.
  So one client can take every slot, and then no operator can connect. It can also subscribe and leave
  10,000 times, and then nobody who was away can resume.
- Each subscriber's connection has memory set aside for a stall, until its last line is written. If
  there's no room for that, a `SUBSCRIBE`, `WINDOW` or `RESUME` gets `ERROR the server is full` in place
  of `OK`. Such a resume changes nothing, even for a connection that it would have taken over.
- Subscriptions that were left never expire, so if those are what fills the memory, every `SUBSCRIBE` and
  `WINDOW` is refused until a restart, and every `ADD` of another instrument gets `FULL`. What additions
  took is freed by a seek.
- If the feeds alone fill 70% of the memory, the server still starts, and refuses every subscriber.
- An instrument that's in no feed is refused, unless `*` is asked for too.
- A first line may have 1 MiB and has to come whole within a minute. An operator's later lines may
  have 256 bytes, and it may be quiet for as long as it likes.
- A wrong token gets `ERROR wrong token`, however many words it has. A first line that isn't UTF-8, or
  is only `OPERATOR`, is a bad request.
- A full server turns newcomers away, and drops no subscriber or operator to make room.
- In a folder, hidden files and subfolders are skipped. A feed is named by its file's name,
  percent-encoded, so files in different folders can share a name. A file that's given twice is
  replayed twice, and so is one with a copy or a link beside it in a folder, such as an editor's `a~`.
  The log doesn't list the feeds. The server doesn't start if a link in a folder leads out of it.
- A file name that isn't UTF-8 gives a feed name that doesn't decode to it. The Latin-1 for `zürich`
  becomes `z%F4%8F%BB%BCrich`, and not `z%FCrich`.
- A file whose timestamps go backward is accepted, and its messages are sent in timestamp order. So one
  stray early timestamp, such as 0, starts the day there, and every `SUBSCRIBE` waits out the gap with
  no word of why. A `WINDOW` or a seek gets past it.
- A file's last line needs no ending. So one that was cut short is sent as a whole message if it still
  has a timestamp and an instrument.
- Blank lines in a feed are skipped. A line may end with one CR, before its LF or the end of the file. A
  CR anywhere else makes it malformed, even if it's otherwise blank. The server doesn't start if a line
  is malformed, and names the file and the line. Nor does it start if there are no messages at all.
