# Notes

## Open questions
- **When does "the replay" start?** Subscribers pick their own speeds, so they can't share a clock.
  Each one's replay starts when it subscribes, at the first timestamp of all the feeds. To start
  several together, the operator pauses, lets them subscribe, seeks if need be, and resumes.
- **Whose speed wins?** The operator's replaces that of every subscription that exists. One that's
  made later has the speed that it asks for, and isn't affected by an earlier seek either.
- **What does a seek do to "never early" and "timestamp order"?** Both start again from the time that
  was sought. The subscriber is told, and its sequence numbers carry on.
- **Should a file whose timestamps go backward be refused?** It's accepted, and its messages are sent
  in timestamp order like any others.
- **Should strangers be able to shut others out?** Anyone who can connect can subscribe. So one client
  can take every slot, and then no operator can connect. It can also subscribe and leave 10,000
  times, which takes a second, and then nobody who was away can resume. The alternatives are tokens
  or quotas for subscribers, and a port of its own for the operator.
- **When memory is short, who gives way?** Newcomers do. Subscriptions that were left never expire, so
  if those are what fills it, every `SUBSCRIBE` is refused until a restart. README.md says how much to
  allow. The alternative is to forget them sooner, and refuse some resumes.
- **Should what the system has buffered count as backlog?** It doesn't, so a subscriber can be some
  hundreds of KB (about 9,000 short messages) behind before any is counted, however low the limits
  are. Counting it exactly would need subscribers to acknowledge what they've read.
- **Should a backlog count if the server caused it?** It does. If the server is held up for long
  enough that more than the limit becomes due, a subscriber that was keeping up can be cut off. The
  alternative is to stop the replay's clocks while the server is behind.

## Rules that must always hold
1. I get my messages in timestamp order. Equal timestamps come in the order of their files on the
   command line, and then in their order within the file.
2. I never get a message before the start of my replay, plus its offset from the first timestamp
   divided by the speed, plus the pauses.
3. I get every message of my instruments once, however the operator pauses, resumes or changes speed.
4. My sequence numbers rise by exactly one for each message.
5. If I can't keep up, I'm warned. I'm cut off only if my backlog passes the limit, and then I'm told
   the last sequence number that I was sent.
6. When I reconnect with the last number that I got, I carry on with the very next message.
7. Only an operator can pause, resume, change speed or seek.

## Other rules
- A subscriber's backlog is its messages that are due and that the server hasn't begun to write. The
  batch that it's writing (about 32 KB of recorded lines) doesn't count, nor does what the system has
  buffered, and `SLOW` and `CUT` arrive behind those.
- A backlog is only judged while the subscriber's socket is full, at once and then every tenth of a
  second. Within the limit, a subscriber may stop reading for as long as it likes.
- A subscriber is warned once, and again only after it has caught up.
- One that's cut off or taken over has ten minutes to read each of its last writes, and ten more to
  close the connection, and is then dropped. It can still resume.
- A pause stops more messages from becoming due. A backlog from before it is still sent.
- A seek skips any backlog. A seek to before the first timestamp goes to the first timestamp.
- A subscription can be resumed however its connection ended, even if that's still open, in which
  case the old connection is closed. The number can be any up to the latest one that was sent.
  After a resume, the messages beyond its number count as not yet sent.
- On a resume, a clock that has passed the next message is turned back to it, so the subscriber
  starts without its old backlog.
- Commands also apply to subscriptions that are waiting to be resumed. A resume from at or before the
  latest seek starts with that `SEEK`, and numbers what follows from the number that was given.
- The 10,000 subscriptions that were left most recently can be resumed. None survives a restart.
- A subscriber that closes its sending side has left, once it has been sent what's due. Anything
  that it sends after its first line is ignored.
- An instrument that's in no feed is refused, unless `*` is asked for too.
- A first line may have 1 MiB and has to come whole within a minute. An operator's later lines may
  have 256 bytes, and it may be quiet for as long as it likes.
- A pause lasts until `RESUME`, through any `SPEED` or `SEEK`, and outlasts the operator's connection.
- A full server turns newcomers away, and drops no subscriber or operator to make room.
- In a folder, hidden files and subfolders are skipped. A feed is named by its file's name,
  percent-encoded, so files in different folders can share a name. A file that's given twice is
  replayed twice. The server doesn't start if a link in a folder leads out of it.
- Blank lines in a feed are skipped, and a line may end with CR LF. The server doesn't start if any
  other line is malformed, or if there are no messages at all.
