# replayer

Replays recorded market feeds to subscribers over TCP, as one stream in timestamp order, at the speed
that each asks for. An operator can pause, resume, change speed or seek for all of them at once.

**The server is for a trusted network.** Anyone who can reach it can subscribe, and one client can use
up the connections, memory and resumes that others need.

    stet build
    OPERATOR_TOKENS=olga:change-this-token-first tmp/main --listen 127.0.0.1:9000 sample/nyse sample/arca

Then, in bash:

    $ exec 3<>/dev/tcp/127.0.0.1/9000; echo 'SUBSCRIBE 2 IBM' >&3; head -n 6 <&3
    OK 5a8dcebcda9701d011a10c0c3f01a260
    MSG 1 nyse 34200000000000 IBM QUOTE 231.10 231.14
    MSG 2 nyse 34201000000000 IBM TRADE 231.11 100
    MSG 3 arca 34201000000000 IBM TRADE 231.12 200
    MSG 4 arca 34206000000000 IBM TRADE 231.15 50
    END 4

## Rehearsing part of the day
`WINDOW FROM START UNTIL SPEED INSTRUMENT...` asks for the messages from FROM up to, but not including,
UNTIL. Those before START are the warm-up. They come as fast as you read them, however slow that is,
and are never backlog. Then comes `LIVE`, and the rest at your speed. In this rehearsal, message 5
comes a second after `LIVE`:

    $ exec 3<>/dev/tcp/127.0.0.1/9000
    $ echo 'WINDOW 0 34201000000000 34205000000000 2 IBM GE' >&3; head -n 8 <&3
    OK 1fad0aadac28302627b376b6788aa85d
    MSG 1 nyse 34200000000000 IBM QUOTE 231.10 231.14
    MSG 2 arca 34200500000000 GE QUOTE 171.20 171.24
    LIVE 34201000000000
    MSG 3 nyse 34201000000000 IBM TRADE 231.11 100
    MSG 4 arca 34201000000000 IBM TRADE 231.12 200
    MSG 5 nyse 34203000000000 GE TRADE 171.22 300
    END 5

With START equal to UNTIL, it's a backtest, with no waiting:

    $ exec 3<>/dev/tcp/127.0.0.1/9000
    $ echo 'WINDOW 34201000000000 34207000000000 34207000000000 1 IBM' >&3; head -n 6 <&3
    OK 43c63ebdf6b46d36ddf019548e4ff590
    MSG 1 nyse 34201000000000 IBM TRADE 231.11 100
    MSG 2 arca 34201000000000 IBM TRADE 231.12 200
    MSG 3 arca 34206000000000 IBM TRADE 231.15 50
    LIVE 34207000000000
    END 3

`LIVE` arrives behind whatever the system has buffered, which can be some hundreds of KB or more. Your
clock starts when the server begins to write that line, so it's already running while you read the last
of the warm-up. To avoid that, or to start several strategies together, the operator sends `PAUSE`,
lets each read its `LIVE`, and then sends `RESUME`. `SEEK 0` repeats every rehearsal.

## Adding an instrument
Send `ADD INSTRUMENT` at any time after your first line. `ADDED` gives the earliest timestamp that
wasn't due yet on your clock, and the instrument's messages from then on come with the others. Here GE
is added two seconds in, so its first message isn't sent:

    $ exec 3<>/dev/tcp/127.0.0.1/9000
    $ echo 'SUBSCRIBE 1 IBM' >&3; sleep 2; echo 'ADD GE' >&3; head -n 8 <&3
    OK 71034b472fa6311fddcb0f1c826ab180
    MSG 1 nyse 34200000000000 IBM QUOTE 231.10 231.14
    MSG 2 nyse 34201000000000 IBM TRADE 231.11 100
    MSG 3 arca 34201000000000 IBM TRADE 231.12 200
    ADDED GE 34202001679001
    MSG 4 nyse 34203000000000 GE TRADE 171.22 300
    MSG 5 arca 34206000000000 IBM TRADE 231.15 50
    END 5

The instrument stays through resumes. After a seek, it's like those that you asked for at the start.

## Feeds and options
Each line of a feed is `TIMESTAMP INSTRUMENT PAYLOAD`, with single spaces. A timestamp is a whole
number of nanoseconds, from any epoch that the feeds share. The payload is optional, and is passed on
untouched. Equal timestamps go in the order of their files on the command line, and then of their
lines. A folder stands for its files, in order of name.

The feeds are held in memory. Ten million messages (440 MB) load in under two seconds, and take
850 MB, or 1.2 GB while they load. A subscription takes up to a bit for each instrument in the feeds,
and 10,000 are kept for resumes, so allow another 1.25 GB for each million instruments. Each
instrument that a subscriber adds takes some tens of bytes more, until the next seek. New subscribers
and additions are refused once 70% of the memory is in use.

| Setting | Meaning |
|-|-|
| `--listen HOST:PORT` | Where subscribers and operators connect. Anyone who can reach it can subscribe. |
| `--max-backlog N` | Cut off a subscriber that's more than N messages behind. The default is 100,000. |
| `--warn-backlog N` | Warn one that's more than N behind. The default is a tenth of the limit. |
| `OPERATOR_TOKENS` | `name:token` pairs, with commas between. Without it, there's no operator. Make them long and random, since guesses from a private network aren't slowed. |

## Protocol
Everything is a line of text. A client's first line is one of these:

| Line | Meaning |
|-|-|
| `SUBSCRIBE SPEED INSTRUMENT...` | Start a replay. A speed is from 0.001 to 1000000, with up to three decimals. `*` is every instrument. |
| `WINDOW FROM START UNTIL SPEED INSTRUMENT...` | Start a replay of part of the day. The first three are timestamps, with FROM ≤ START ≤ UNTIL. |
| `RESUME ID SEQUENCE` | Carry on after the last message that arrived whole, or 0 if none did. |
| `OPERATOR TOKEN` | Sign in to give commands. The reply is `OK`. |

After that, a subscriber may send `ADD INSTRUMENT`, with one name. Each gets one answer, in order. Any
other line, or one of over 256 bytes, is ignored. A subscriber is sent these:

| Line | Meaning |
|-|-|
| `OK ID` | The id to resume with. Whoever has it can take the subscription over. |
| `MSG SEQUENCE FEED TIMESTAMP INSTRUMENT PAYLOAD` | A message. Sequence numbers start at 1. |
| `LIVE TIMESTAMP` | A window's warm-up is over, and its clock starts from this time. It comes again after a seek, and after a resume that had no message since. `SUBSCRIBE` never gets it. |
| `SEEK TIMESTAMP` | The operator moved the replay to this time. A window stays as it was asked for. |
| `ADDED INSTRUMENT TIMESTAMP` | The answer to an `ADD`. The instrument's messages from this time on will come, within any window. After `END`, it's followed by what's now left and another `END`. |
| `UNKNOWN NAME` | The answer to an `ADD` of `*`, or of a name that's in no feed. The stream carries on. |
| `END SEQUENCE` | That was the last message. The connection stays open, in case of a seek or an `ADD`. |
| `SLOW BACKLOG` | A warning: at least this many messages were due and couldn't be sent. |
| `CUT SEQUENCE` | The backlog passed the limit, and this was the last message sent. The connection closes. |
| `ERROR REASON` | The connection closes. |

An operator sends `PAUSE`, `RESUME`, `SPEED SPEED` or `SEEK TIMESTAMP`, and gets `OK` or
`ERROR bad command`. NOTES.md has the finer points.

## What's proved, and what's tested
**Proved of the merge:**
- Every line of a feed that isn't blank becomes exactly one message, and there are no others.
- The messages are in timestamp order, with ties by file and then by line.
- A new subscriber's selection has all the messages of the instruments that it named, and no others.

These start from the files' bytes. Finding the files, accepting good ones, and reading a timestamp
and an instrument from a line are only tested.

**Proved of what one subscriber is sent next:**
- Its messages are picked in that order, with none skipped or repeated, and are numbered one after
  another. A pause, a resume or a change of speed doesn't move its place, and it isn't told of the
  end while it's owed a message. A seek is announced before any message that follows it.
- No message is picked before the subscriber's clock reaches its timestamp. That clock starts at the
  first timestamp, or at a window's START if that's later. It runs at the speed, stands still in a
  pause or a warm-up, and jumps ahead only in a seek.
- It's never told to wait past the time when its next message is due.
- When it's judged outside a warm-up, it's warned or cut off just if the backlog that has been counted
  is over the limit for that, and it's let off only once all of it has been. It's warned before it's
  cut off, and not again until it has caught up or reconnected. When it's cut off, it's given the
  number of the last message that was picked for it.
- After a reconnect, nothing is picked or judged until its place has been found. Each number since
  the latest seek still stands for the same message, and no backlog or warning is left over.
- In one turn of picking, judging or finding its place, each search moves it at most 4,096 messages,
  and a turn that doesn't finish gets closer. That this keeps others from waiting is only tested, for
  resumes and warm-ups.

**Proved of a window:**
- It begins with the first message at or after FROM. No message from outside it is ever picked, and no
  command or resume changes its times. It isn't told of the end before `LIVE`, or while one of its
  messages is left.
- The messages that are picked before `LIVE` are just those before START. It's never told to wait for
  them or for `LIVE`, even in a pause.
- Judging it during a warm-up changes nothing. After `LIVE`, no message of the warm-up is left to
  count as backlog.
- `LIVE` gives the latest of START, the first timestamp and the latest seek. The clock stands at that
  time until after the line has been picked, and is released before the subscriber is next told to
  wait. That it stands until the server begins to write the line is only tested.
- A seek is moved up to FROM and to the first timestamp, and is followed by another `LIVE`. So is a
  resume, unless its number is of a message since the latest `LIVE` and the latest seek. A subscription
  without a window is never sent one.

**Proved of an added instrument:**
- Each of its messages in the window, from the time that `ADDED` gives, is selected and is still ahead of
  the subscriber. So it's picked like any other: in order, once and not early.
- That time is the clock's, or a nanosecond later, and isn't due yet. Which of the two it is, is only
  tested. If the instrument was already added from a later time, it's that one.
- The subscriber gains no other message and loses none. If it had the instrument, it gains none at all.
  Each number still stands for the same message, and the clock isn't disturbed.
- Nothing but a seek or another `ADD` changes what's selected. A seek selects all of each added
  instrument.
- An `ADD` leaves every other subscription exactly as it was. It adds nothing if its connection has been
  taken over, or before a resume has found its place.

**Proved of all the subscriptions together:**
- A command applies to every one, connected or not. A pause lasts until `RESUME`, and also holds
  those that are made during it.
- An id is made of at least 16 random bytes. A resume is accepted just if it has the exact id and a
  number that has been sent, and the old connection then loses its hold. Other subscriptions have no
  bearing on why it's refused, or on what a subscriber is sent next.
- A subscription is forgotten only once it has been left, and 10,000 others have been left since.
- A connection gives no command until its token has been accepted. The check of the token is
  Stet's own.

Those four groups stop at the decisions, and hold for calls that return. They take the time and the
limits as given.

**Only tested:** reading the options and their defaults, parsing what clients send, carrying each
request to the rules and waking subscribers after it, noticing a full socket or a connection's end,
writing the lines, that `LIVE` and `END` come, that each `ADD` gets one answer and where that comes in
the stream, ignoring a subscriber's other input, the time limits on connections, what a connection
keeps in memory, a full server or memory, a shutdown, and keeping ids and tokens out of the log and of
refusals. The tests compare a subscription with a plain model, script clients on a simulated network,
and run a million messages, a backtest of four million, 500 subscribers, the longest first lines,
floods of `ADD` and crowds of resumes and warm-ups through the built server.

**Neither:** how late a message is when the machine is overloaded, and how long a new client then
waits to be let in.

## The code
| In src/ | Job |
|-|-|
| feed_files, tape | Read the feeds, and merge them |
| pace, window, subscription, replay | The rules: a clock, a part of the day, one subscriber's stream, and all the subscriptions |
| clock_task | The one task that owns that state |
| talk, subscriber, operator | The connections |
| requests, inbox | Find a subscriber's `ADD` lines, and carry them out |
