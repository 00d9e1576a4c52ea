# Notes

## Open questions
None.

## Rules that must always hold
1. I get my messages in timestamp order. Equal timestamps come in the order of their files on the
   command line, and then in their order within the file.
2. No message comes before my replay's start, plus its offset divided by the speed, plus the pauses.
   The offset is from the first timestamp or, with a window, from the one that `LIVE` gave. After a
   seek, this rule and the first start again from the time that was sought.
3. I get each message of my instruments once, however the operator pauses, resumes or changes speed. For
   one that I added, that's from the timestamp that `ADDED` gave. With a window, it's exactly those that
   a whole replay has between its times, and no command or reconnect gets me one from outside it.
4. My sequence numbers rise by exactly one for each message. When I reconnect with the last number that
   I got, I carry on with the very next message.
5. Each time that I fall behind, I'm warned before I'm cut off, whoever else is connected. I'm cut off
   only if my backlog passes the limit, and then I'm told the last sequence number that I was sent.
6. However slowly I read, my warm-up never gets me warned or cut off, and uses up none of my
   rehearsal's time. The warm-up is over when the server begins to write `LIVE`.
7. Only an operator can pause, resume, change speed or seek. Any token that the server accepts at
   startup can sign in as one, and no other can.
8. Once I'm told `OK`, no other subscriber's stalling or adding ends my connection. Another's `ADD`
   changes nothing for me, except that it uses room that I may ask for.

## Other rules
### Clocks and commands
- Each subscriber has its own clock. After `SUBSCRIBE` it starts at once, at the first timestamp of all
  the feeds.
- The operator's speed replaces that of every subscription that exists, even in a warm-up. One that's
  made later has the speed that it asks for, and isn't affected by an earlier seek either.
- A pause lasts until `RESUME`, through any `SPEED` or `SEEK`, and outlasts the operator's connection. It
  also holds those who subscribe during it. A backlog from before it is still sent, as are a warm-up and
  its `LIVE`.
- A seek skips any backlog, and sequence numbers carry on through it. A seek to before the first
  timestamp goes to the first timestamp.

### Falling behind
- A subscriber's backlog is its messages that are due and that the server hasn't begun to write. The
  batch that it's writing (about 32 KB of recorded lines) doesn't count, nor does what the system has
  buffered. So a subscriber can be some hundreds of KB (about 9,000 short messages) behind before any is
  counted, however low the limits are.
- `SLOW` and `CUT` arrive behind all that, so a warning can come too late to act on. `CUT` may be the
  very next line.
- A backlog counts even if the server caused it. If the server is held up for long enough that more
  than the limit becomes due, a subscriber that was keeping up can be cut off.
- A backlog is only judged while the subscriber's socket is full, at once and then every tenth of a
  second. Within the limit, a subscriber may stop reading for as long as it likes.
- A subscriber is warned once, and again only after it has resumed, been sent `LIVE` or caught up. It
  has caught up when the server has written all that was due when it last looked, and the backlog wasn't
  found over the warning's mark meanwhile.

### Leaving and resuming
- A subscriber that closes its sending side has left, once it has been sent what's due, which includes
  a whole warm-up, its `LIVE` and the answers to its requests. If more was still to come, as it may be
  for `nc -N`, the connection closes with no `END` or `ERROR`.
- One that's cut off or taken over has ten minutes to read each of its last writes, and ten more to
  close the connection, and is then dropped.
- A subscription can be resumed however its connection ended, even if that's still open, in which
  case the old connection is closed. The number can be any up to the latest one that was sent.
  After a resume, the messages beyond its number count as not yet sent.
- On a resume that isn't sent `LIVE`, a clock that has passed the next message is turned back to it, so
  the subscriber starts without its old backlog.
- A resume from at or before the latest seek starts with that `SEEK`, and numbers what follows from the
  number that was given. So messages that were lost before the seek leave no gap, and a number can come
  to stand for another one.
- The 10,000 subscriptions that were left most recently can be resumed. So one client that subscribes
  and leaves 10,000 times keeps everyone who was away from resuming. None survives a restart.

### Windows
- A window's times may lie outside the recorded day. If they're out of order, it's a bad request, even
  if one of its instruments is unknown too.
- A long warm-up holds up nobody else.
- `LIVE` follows every warm-up, even an empty one, and `END` never comes before it. It gives START, or
  the first timestamp of all the feeds if that's later.
- A seek's time is moved up to FROM or to the first timestamp, if either is later, and `SEEK` gives the
  result, even if that's past UNTIL. Then come any warm-up from that time on, `LIVE` with the later of
  that time and START, and the rest.
- Unless a resume's number is that of a message past both the warm-up and the latest seek, it gets
  what's left of the warm-up before its `LIVE`, and its clock waits for that line again.

### Adding an instrument
- The time that `ADDED` gives is taken when the request arrives, however far behind the subscriber is,
  and even if that's past the day or the window. It's a nanosecond past the clock's time, even on a clock
  that has run to the largest timestamp.
- But if the clock has stood still since it was set, by subscribing, a seek, a warm-up or a resume, it's
  the clock's own time, so an added instrument has no warm-up until a seek. A resume between two
  messages with one timestamp, whatever their instruments, leaves that one due.
- If a resume has turned the clock back to before the timestamp that an instrument was added from,
  another `ADD` of it gives that timestamp again.
- Adding an instrument that the subscriber already has changes none of its messages.
- After `END`, every `ADDED` is followed by another `END`, but `UNKNOWN` and `FULL` aren't.
- An `ADD` is taken even while the subscriber's socket is full. Its `ADDED` or `FULL` comes after the
  `SEEK` of any earlier seek, and every answer comes before that of any later one.
- An added instrument keeps its first timestamp through resumes, even if its `ADDED` was lost with the
  connection. An answer isn't sent again. A `SEEK` that a resume repeats isn't a new seek, though it looks
  the same. So it doesn't bring the instrument's earlier messages, and leaves no gap for them.
- A request has to be a whole line, whose LF or CR LF doesn't count toward its 256 bytes. A name that
  isn't UTF-8 is unknown, and is sent back as it is.
- Once about 32 KB of answers are waiting behind a full socket, the server reads no more from that
  subscriber until it reads. If memory is short, that may be 2 KB. No request is lost, though it's taken
  later, and a subscriber that sends hundreds of KB of them has to read too, or its own write may block.
- A request has no effect, and may get no answer, once the connection has been taken over or the server
  has begun to write `CUT`.

### Connections and memory
- A first line may have 1 MiB and has to come whole within a minute. An operator's later lines may
  have 256 bytes, and it may be quiet for as long as it likes.
- A wrong token gets `ERROR wrong token`, however many words it has. A first line that isn't UTF-8, or
  is only `OPERATOR`, is a bad request.
- A first line that names an instrument that's in no feed is refused, unless it asks for `*` too.
- A full server turns newcomers away, and drops nobody to make room. There's no quota, so one client can
  take every connection, and then no operator can connect.
- The memory that's set aside for a subscriber's stall is free again once its last line is written. A
  resume that there's no room for changes nothing, even for a connection that it would have taken over.
- Subscriptions that were left never expire, so if those are what fills the memory, every `SUBSCRIBE` and
  `WINDOW` is refused until a restart, and every `ADD` of another instrument gets `FULL`. If their
  additions fill it, that lasts until a seek.
- If the feeds alone fill 70% of the memory, the server still starts, and refuses every subscriber. Only
  a line about memory in the log hints at why.

### Feeds
- In a folder, hidden files and subfolders are skipped. The server doesn't start if a link in a folder
  leads out of it.
- A file that's given twice is replayed twice, and so is one with a copy or a link beside it in a folder,
  such as an editor's `a~`. The log doesn't list the feeds.
- A feed is named by its file's name, percent-encoded, so files in different folders can share a name. A
  file name that isn't UTF-8 gives a feed name that doesn't decode to it. The Latin-1 for `zürich`
  becomes `z%F4%8F%BB%BCrich`, and not `z%FCrich`.
- A file whose timestamps go backward is accepted, and its messages are sent in timestamp order. So one
  stray early timestamp, such as 0, starts the day there, and every `SUBSCRIBE` waits out the gap, with
  no word of why to the subscriber or in the log. A `WINDOW` or a seek gets past it.
- A file's last line needs no ending, or may end with a CR alone. So one that was cut short is sent as a
  whole message if it still has a timestamp and an instrument.
- Blank lines are skipped, unless they have a stray CR. The server doesn't start if a line is malformed,
  as the first is after a byte-order mark, and names the file and the line. Nor does it start if there
  are no messages at all.
