# Reviews

## 2027-01-07, after `ADD` (at 635f1bf)
**No bug found.** All of this was tried on the built server:
- Ten clients at once, with and without windows, that added, stalled, were cut off and resumed, while
  an operator paused, sought and changed speed. They checked 5 million messages, 5,000 `ADDED`s and
  2,200 resumes against a separate merge. In another run, nothing came early through 265 commands.
- The edges of speeds, timestamps, windows and `ADD` lines, a wrong token, and a restart.
- Feeds with odd names and bytes, a 300 MB line, links, a pipe, and a file replaced while in use.
- Ten million messages with 10,000 subscribers, with 50 backtests, and with floods of junk and of `ADD`.
- Filling the memory, with `ADD`s and with long first lines, at limits from 64 to 340 MB. The server
  never crashed, and no subscriber that was only reading lost its stream.

### For the owner to decide
These could hurt a user, worst first. README.md or NOTES.md allows each, apart from the last two.

1. **Other clients' `ADD`s can get my connection closed.** With `STET_MEMORY=128M` and 400,000
   instruments, two clients added them all and left, and a third was refused after about 2,000. A
   bystander then sent `ADD A`, which it already had, and got `ERROR the server is full` and a close. New
   subscribers were refused too, until a `SEEK`. NOTES.md's second question says that this keeps rule 12,
   "My `ADD` changes nothing for any other subscriber", but that's so only for those who send no `ADD`.
2. **Reading a warm-up slowly can get me cut off.** A client read a warm-up of 200,000 messages at 4,000
   a second, and then read flat out, with 20,000 a second due. It got `SLOW` and `CUT` within a tenth
   of a second of `LIVE`, since its clock had been running while it read what was buffered. One that
   read the warm-up quickly got to `END`. Rule 9 holds only by its second sentence.
3. **A `SEEK` that a resume repeats looks like a new one, but doesn't bring all of an added instrument.**
   On the ticket's feeds, `SUBSCRIBE 10 A` got `SEEK 11s`, and later `ADDED B 23s`. After `RESUME ID 0` it
   got `SEEK 11s` again, and never b1 at 20s. A client that goes by "after a seek, it's like those that
   you asked for at the start" has a hole, with no gap in its numbers.
4. **A warning can come too late to act on.** With the default limits and 20,000 messages a second, a
   client stopped reading for 8 seconds. `CUT` was the very next line after `SLOW`.
5. **One client can shut others out.** With `STET_MEMORY=64M`, 256 subscribers took every slot, and the
   operator got `ERROR the server is full`. After one client subscribed and left 10,000 times, a
   subscriber that was away got `ERROR unknown subscription`.
6. **A client that closes its sending side gets a short replay, with no word of why.** `SUBSCRIBE 10 A`
   and a half-close, as `nc -N` does, got one message of five, and then a close with no `END` or `ERROR`.
7. **A client that writes very many `ADD`s before it reads can block.** 100,000 got through, but a
   million didn't.
8. **Feeds that fill 70% of the memory leave a server that listens and refuses every subscriber.** That
   happened with 400,000 instruments and `STET_MEMORY=72M`. Only a line in the log about memory hints at it.
9. **A feed that's cut short is replayed without a warning.** A last line of `2 IBM TRADE 23`, with no
   line ending, was sent as a whole message.
