# Reviews

These describe the server as it was. The first review's point 1 has since been fixed, as have the
second's bugs 1 and 2 and its points 4 and 5. The owner let the rest stand, and NOTES.md gives them.

## 2027-01-07, after `ADD` (at 635f1bf)
**No bug found.** All of this was tried on the built server:
- Ten clients at once, with and without windows, that added, stalled, were cut off and resumed, while
  an operator paused, sought and changed speed. They checked 5 million messages, 5,000 `ADDED`s and
  2,200 resumes against a separate merge. In another run, nothing came early through 265 commands.
- The edges of speeds, timestamps, windows and `ADD` lines, a wrong token, and a restart.
- Feeds with odd names and bytes, a 300 MB line, links, a pipe, and a file replaced while in use.
- Ten million messages with 10,000 subscribers, with 50 backtests, and with floods of junk and of `ADD`.
- Filling the memory, with `ADD`s and with long first lines, at limits from 64 to 340 MB. The server
  never crashed, and no subscriber that was only reading lost its stream.

### For the owner to decide
These could hurt a user, worst first. README.md or NOTES.md allows each, apart from the last two.

1. **Other clients' `ADD`s can get my connection closed.** With `STET_MEMORY=128M` and 400,000
   instruments, two clients added them all and left, and a third was refused after about 2,000. A
   bystander then sent `ADD A`, which it already had, and got `ERROR the server is full` and a close. New
   subscribers were refused too, until a `SEEK`. NOTES.md's second question says that this keeps rule 12,
   "My `ADD` changes nothing for any other subscriber", but that's so only for those who send no `ADD`.
2. **Reading a warm-up slowly can get me cut off.** A client read a warm-up of 200,000 messages at 4,000
   a second, and then read flat out, with 20,000 a second due. It got `SLOW` and `CUT` within a tenth
   of a second of `LIVE`, since its clock had been running while it read what was buffered. One that
   read the warm-up quickly got to `END`. Rule 9 holds only by its second sentence.
3. **A `SEEK` that a resume repeats looks like a new one, but doesn't bring all of an added instrument.**
   On the ticket's feeds, `SUBSCRIBE 10 A` got `SEEK 11s`, and later `ADDED B 23s`. After `RESUME ID 0` it
   got `SEEK 11s` again, and never b1 at 20s. A client that goes by "after a seek, it's like those that
   you asked for at the start" has a hole, with no gap in its numbers.
4. **A warning can come too late to act on.** With the default limits and 20,000 messages a second, a
   client stopped reading for 8 seconds. `CUT` was the very next line after `SLOW`.
5. **One client can shut others out.** With `STET_MEMORY=64M`, 256 subscribers took every slot, and the
   operator got `ERROR the server is full`. After one client subscribed and left 10,000 times, a
   subscriber that was away got `ERROR unknown subscription`.
6. **A client that closes its sending side gets a short replay, with no word of why.** `SUBSCRIBE 10 A`
   and a half-close, as `nc -N` does, got one message of five, and then a close with no `END` or `ERROR`.
7. **A client that writes very many `ADD`s before it reads can block.** 100,000 got through, but a
   million didn't.
8. **Feeds that fill 70% of the memory leave a server that listens and refuses every subscriber.** That
   happened with 400,000 instruments and `STET_MEMORY=72M`. Only a line in the log about memory hints at it.
9. **A feed that's cut short is replayed without a warning.** A last line of `2 IBM TRADE 23`, with no
   line ending, was sent as a whole message.

## 2027-01-07, a second look (at 2657ee2)
**Three bugs found.** This review went where the one above didn't, on the built server:
- A subscriber that falls behind twice, alone and among up to 100 others.
- Memory that's filled by stalled subscribers, with short and long messages, and a crowd resuming then.
- An 18-minute stall, in a warm-up and out of one, and a message due after 17 minutes. It came 2 ms late.
- A 4.5 GB feed, 30,000 feeds, odd paths to a folder, and odd files, links and line endings in one.
- 30,000 connections that closed or reset at any point. They left no socket open, and used 13 MB in all.
- Operators that send several commands at once, half a command, or hang up unanswered, and odd tokens.

### Bugs
1. **When many subscribers stall, the server resets others that it had accepted, even ones that keep up.**
   - Input: `STET_MEMORY=256M` and the default limits. The feed is named
     `2027-01-06.XNAS.ITCH.channel-01.txt`, and has 2,000,000 lines (92 MB), of which line i is
     i × 500000, `A` and 30 `x`s. The operator sends `PAUSE`. 1,000 clients send `SUBSCRIBE 10 A` and
     stop reading, and ten send `SUBSCRIBE 1 A` and read everything at once. All get `OK`. The operator
     sends `RESUME`.
   - Right answer: the ten carry on, and each of the others gets `SLOW` and, past 100,000, `CUT`. If there's
     no room for them all, some are refused when they subscribe. SPEC.md and rule 5 cut a subscriber off
     only for its backlog, and with its last number. NOTES.md says that "newcomers give way" when memory
     is short, and that no subscriber or operator is dropped to make room.
   - What it did: within seconds, about half of the 1,000 were reset, in each of five runs. Those that I
     read ended partway through a line near message 1,480, with no `SLOW`, `CUT` or `ERROR`. In four of the
     runs, all ten readers were reset too, with no backlog. The log has `task stopped: Memory`. The server
     stayed up and `RESUME` worked, but when they all resumed at once, the operator was reset as well.
   - With 500 stalled, nobody was reset. With a feed of 100 messages of 1 MB, 141 of 200 stalled were.
2. **On a busy feed, a subscriber that has caught up is later cut off with no new warning.**
   - Input: the default limits, and a feed of 1,200,000 lines, of which line i is i × 50000 and
     `A QUOTE 231.10 231.14`. That's 20,000 a second. Fifty clients send `SUBSCRIBE 1 A` and keep up. One
     more, with a 64 KB receive buffer, stops reading until it's warned. It then reads everything for ten
     seconds, and for the last seven gets every message within 5 ms of its time. Then it stops again.
   - Right answer: a second `SLOW` as its backlog passes 10,000, and then `CUT`. It had caught up, so by
     SPEC.md, rule 5 and NOTES.md ("again only after it has caught up") this is a new time that it can't keep
     up. With 0, 3, 10, 20 or 30 others, it does get that, so its warning depends on who else is there.
   - What it did: `SLOW 10060` the first time, and `CUT 225553` the second, with no `SLOW` before it and no
     second warning in the log. It did so in three runs of three with 50 others, and in one with 100.
3. **A feed whose file name isn't UTF-8 gets the wrong name.** This one is small.
   - Input: a feed named with the bytes `z\xfcrich` (Latin-1), in a folder or on the command line.
   - Right answer: `z%FCrich`, since NOTES.md says that a feed is named by its file's name, percent-encoded.
   - What it did: `MSG 2 z%F4%8F%BB%BCrich 1 A y`, which doesn't decode to the file's name.

### For the owner to decide
These could hurt a user, worst first, and aren't in the list above.

1. **A resume across a seek hides lost messages.** A subscriber was sent a1 to a5, the operator sought to
   a5, and it resumed from 2, as if the rest had been lost. It got `SEEK` and then a5 as number 3. So a
   harness sees no gap, though a3 and a4 never came, and number 3 has stood for two messages.
2. **One stray early timestamp stalls every `SUBSCRIBE`.** With a line `0 HB` in a feed of Unix
   nanoseconds, `SUBSCRIBE 1000000 A` got `OK` and then nothing, since the day starts 57 years early.
   The log doesn't give the first timestamp, or say that the file goes backward.
3. **A stray copy in a folder is replayed too.** An editor's `a~`, or a link to `a`, beside `a` brought
   each message twice. The log doesn't list the feeds that were loaded.
4. **A feed whose lines end with CR alone becomes one message.** `1 A x`, `2 A y` and `3 B z` were sent as
   a single message of A, with the other two in its payload, and then `END 1`.
5. **A token with a space in it is accepted at startup, but can never sign in.** With the token
   `correct horse battery staple`, `OPERATOR` got `ERROR bad request`.
