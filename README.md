# replayer

This server lets you rehearse a trading strategy against a recorded market day before it goes live. You
give it the day's feed files, one for each venue or channel. Your strategy connects over TCP, picks its
instruments and a speed, and gets one stream of numbered messages in timestamp order. An operator can
pause, resume, change the speed or seek for all subscribers at once.

**The server is for a trusted network.** Anyone who can reach it can subscribe, and one client can use
up the connections, memory and resumes that others need.

## Replaying a day
Build the server, and start it on the two sample feeds:

    stet build
    OPERATOR_TOKENS=olga:change-this-token-first tmp/main --listen 127.0.0.1:9000 sample/nyse sample/arca

Then, in bash in another terminal, ask for IBM at twice the recorded speed. This takes three seconds.
The id after `OK` is random, so yours will differ.

    $ exec 3<>/dev/tcp/127.0.0.1/9000; echo 'SUBSCRIBE 2 IBM' >&3; head -n 6 <&3
    OK 5a8dcebcda9701d011a10c0c3f01a260
    MSG 1 nyse 34200000000000 IBM QUOTE 231.10 231.14
    MSG 2 nyse 34201000000000 IBM TRADE 231.11 100
    MSG 3 arca 34201000000000 IBM TRADE 231.12 200
    MSG 4 arca 34206000000000 IBM TRADE 231.15 50
    END 4

## Rehearsing part of the day
`WINDOW FROM START UNTIL SPEED INSTRUMENT...` asks for the messages from FROM up to, but not including,
UNTIL. Those before START are the warm-up. They come as fast as you read them, however slow that is,
and are never backlog. Then comes `LIVE`, and the rest at your speed. In this rehearsal, message 5
comes a second after `LIVE`:

    $ exec 3<>/dev/tcp/127.0.0.1/9000
    $ echo 'WINDOW 0 34201000000000 34205000000000 2 IBM GE' >&3; head -n 8 <&3
    OK 1fad0aadac28302627b376b6788aa85d
    MSG 1 nyse 34200000000000 IBM QUOTE 231.10 231.14
    MSG 2 arca 34200500000000 GE QUOTE 171.20 171.24
    LIVE 34201000000000
    MSG 3 nyse 34201000000000 IBM TRADE 231.11 100
    MSG 4 arca 34201000000000 IBM TRADE 231.12 200
    MSG 5 nyse 34203000000000 GE TRADE 171.22 300
    END 5

With START equal to UNTIL, it's a backtest, with no waiting:

    $ exec 3<>/dev/tcp/127.0.0.1/9000
    $ echo 'WINDOW 34201000000000 34207000000000 34207000000000 1 IBM' >&3; head -n 6 <&3
    OK 43c63ebdf6b46d36ddf019548e4ff590
    MSG 1 nyse 34201000000000 IBM TRADE 231.11 100
    MSG 2 arca 34201000000000 IBM TRADE 231.12 200
    MSG 3 arca 34206000000000 IBM TRADE 231.15 50
    LIVE 34207000000000
    END 3

`LIVE` arrives behind whatever the system has buffered, which can be some hundreds of KB or more. Your
clock starts when the server begins to write that line, so it's already running while you read the last
of the warm-up. If you read that slowly, you can be cut off just after `LIVE`. To avoid that, or to
start several strategies together, the operator sends `PAUSE`, lets each read its `LIVE`, and then sends
`RESUME`. `SEEK 0` repeats every rehearsal.

## Adding an instrument
Send `ADD INSTRUMENT` at any time after your first line. `ADDED` gives the earliest timestamp that
wasn't due yet on your clock, and the instrument's messages from then on come with the others. Here GE
is added two seconds in, so its first message isn't sent. The last digits of the time will differ for
you.

    $ exec 3<>/dev/tcp/127.0.0.1/9000
    $ echo 'SUBSCRIBE 1 IBM' >&3; sleep 2; echo 'ADD GE' >&3; head -n 8 <&3
    OK 71034b472fa6311fddcb0f1c826ab180
    MSG 1 nyse 34200000000000 IBM QUOTE 231.10 231.14
    MSG 2 nyse 34201000000000 IBM TRADE 231.11 100
    MSG 3 arca 34201000000000 IBM TRADE 231.12 200
    ADDED GE 34202001679001
    MSG 4 nyse 34203000000000 GE TRADE 171.22 300
    MSG 5 arca 34206000000000 IBM TRADE 231.15 50
    END 5

The instrument stays through resumes. After a seek, it's like those that you asked for at the start.

## Feeds and options
Each line of a feed is `TIMESTAMP INSTRUMENT PAYLOAD`, with single spaces. A timestamp is a whole
number of nanoseconds, from any epoch that the feeds share. The payload is optional, and is passed on
untouched. Lines end with LF or CR LF, and the server doesn't start if one has a CR inside it. Equal
timestamps go in the order of their files on the command line, and then of their lines. A folder stands
for its files, in order of name.

| Setting | Meaning |
|-|-|
| `--listen HOST:PORT` | Where subscribers and operators connect. Anyone who can reach it can subscribe. |
| `--max-backlog N` | Cut off a subscriber that's more than N messages behind. The default is 100,000. |
| `--warn-backlog N` | Warn one that's more than N behind. The default is a tenth of the limit. |
| `OPERATOR_TOKENS` | `name:token` pairs, with commas between. Without it, there's no operator. Make them long and random, since guesses from a private network aren't slowed. |
| `STET_MEMORY` | The server's memory limit, such as `256M`. The default is all that the container or the machine has. |

## Memory and connections
The feeds are held in memory. Ten million messages (440 MB) load in under two seconds, and take
850 MB, or 1.2 GB while they load. A subscription takes up to a bit for each instrument in the feeds,
and 10,000 are kept for resumes, so allow another 1.25 GB for each million instruments. Each
instrument that a subscriber adds takes some tens of bytes more, until the next seek. New subscribers
and additions are refused once 70% of the memory is in use.

The server takes at most four connections for each MB of its memory limit, which is 1,024 with 256 MB.
Operators count too. It also uses no more than three quarters of its limit on open files.

Memory may run out before that. A subscriber's connection takes about 14 KB, and another 64 KB is set
aside in case it stalls, or 320 KB while it has many requests waiting. New subscribers, additions and
reconnects are all refused if that would come to over 85% of the memory. So with 256 MB and two million
messages (92 MB), there's room for about 660 subscribers.

## Protocol
Everything is a line of text, and commands are written in capitals. A client's first line is one of
these:

| Line | Meaning |
|-|-|
| `SUBSCRIBE SPEED INSTRUMENT...` | Start a replay. `*` is every instrument. |
| `WINDOW FROM START UNTIL SPEED INSTRUMENT...` | Start a replay of part of the day. The first three are timestamps, with FROM ≤ START ≤ UNTIL. |
| `RESUME ID SEQUENCE` | Carry on after the last message that arrived whole, or 0 if none did. |
| `OPERATOR TOKEN` | Sign in to give commands. The reply is `OK`. The token is the rest of the line, without the blanks around it. Spaces inside it have to match exactly. |

A speed is a number from 0.001 to 1000000, in steps of 0.001, and 1 is real time. It may have a plus
sign, an exponent or trailing zeros, so `2`, `+2`, `2.`, `2.0000`, `.5` and `1e1` all work. `20x` and
`1,5` don't.

After its first line, a subscriber may send `ADD INSTRUMENT`, with one name. Each gets one answer, in
order. Any other line, or one of over 256 bytes, is ignored. A subscriber is sent these:

| Line | Meaning |
|-|-|
| `OK ID` | The id to resume with. Whoever has it can take the subscription over. |
| `MSG SEQUENCE FEED TIMESTAMP INSTRUMENT PAYLOAD` | A message. Sequence numbers start at 1. |
| `LIVE TIMESTAMP` | A window's warm-up is over, and its clock starts from this time. It comes again after a seek, and after a resume that had no message since. `SUBSCRIBE` never gets it. |
| `SEEK TIMESTAMP` | The operator moved the replay to this time. A window stays as it was asked for. |
| `ADDED INSTRUMENT TIMESTAMP` | The answer to an `ADD`. The instrument's messages from this time on will come, within any window. After `END`, it's followed by what's now left and another `END`. |
| `UNKNOWN NAME` | The answer to an `ADD` of `*`, or of a name that's in no feed. The stream carries on. |
| `FULL NAME` | The answer to an `ADD` that there's no room for. It adds nothing, the stream carries on, and you may ask again later. An instrument that you already have always gets `ADDED`. |
| `END SEQUENCE` | That was the last message. The connection stays open, in case of a seek or an `ADD`. |
| `SLOW BACKLOG` | A warning: at least this many messages were due and couldn't be sent. |
| `CUT SEQUENCE` | The backlog passed the limit, and this was the last message sent. The connection closes. |
| `ERROR REASON` | The connection closes. After `ERROR the server is full`, which comes in place of `OK`, you may try again later, even with a `RESUME`. |

An operator sends `PAUSE`, `RESUME`, `SPEED SPEED` or `SEEK TIMESTAMP`, and gets `OK` or
`ERROR bad command`. NOTES.md has the finer points.

## What's proved, and what's tested
The proofs cover how the feeds are merged, and what the server decides to send you. They take the time
and the backlog limits as given, and they don't rule out a hang or a crash. These things are proved:

- **The merge.** Each line of a feed that isn't blank becomes exactly one message, with no CR or LF
  inside it. The messages are in timestamp order, with ties by file and then by line.
- **Your stream.** You get the messages of your instruments and no others, in that order, numbered one
  after another. None is skipped or repeated, unless the operator seeks or you reconnect and ask for it
  again. You're told of a seek before any message that follows it, and `END` never comes while you're
  owed a message.
- **Timing.** No message comes before your replay's clock reaches it. That clock runs at your speed,
  stands still in a pause or a warm-up, and jumps ahead only in a seek.
- **Falling behind.** You're warned or cut off only if your backlog is over the limit for that. The
  warning comes first, and `CUT` gives the number of your last message.
- **Reconnecting.** A resume needs your exact id, which is random, and a number that you were sent. You
  carry on just after that number, or from the latest seek if you've had nothing since.
- **Windows.** You get no message from outside your window, and those before `LIVE` are just the ones
  before START. Your backlog isn't checked during the warm-up.
- **Added instruments.** You get each of the instrument's messages in your window from the time that
  `ADDED` gives, and you lose no other message. Adding one changes nobody else's messages, numbers or
  clock.
- **Operators.** A connection gives no command until its token has been accepted, and a command applies
  to every subscription, connected or not.

Take everything else as only tested. That includes:

- finding the feed files, and reading a timestamp and an instrument from each line
- reading the options and what clients send, and passing those on to the proved rules
- checking a token, and keeping tokens and ids out of the log
- writing the lines to your socket, and that messages come on time and `LIVE` and `END` come at all
- noticing that you've fallen behind, and giving each `ADD` one answer in the right place
- that other subscribers' stalls, searches and additions don't hold you up or end your connection
- time limits, a full server or memory, and shutting down

The tests compare a subscription with a plain model, and script clients on a simulated network. The
scripts in test/ run millions of messages, and crowds of up to 1,000 stalled subscribers, through the
built server. Nothing checks how late a message is when the machine is overloaded, or how long a new
client then waits to be let in.

To check all of this, run `stet prove --thorough` and `stet test --thorough --scripts`.

## The code
| In src/ | Job |
|-|-|
| feed_files, tape | Read the feeds, and merge them |
| pace, window, rehearsal | A replay's clock, a part of the day, and that part's warm-up |
| subscription, and its parts in subscription/ | The rules for one subscriber's stream |
| replay, clock_task | All the subscriptions, and the one task that owns them |
| room | The memory that's set aside for each connection |
| talk, subscriber, operator | Accept a connection, and serve it as a subscriber or an operator |
| requests, inbox | Read a subscriber's `ADD` lines, and carry them out |
| lines, outbox, stall | Spell the stream's lines, write them, and wait while the socket is full |

A module's tests are in the .tests file of the same name. main.tests runs the whole server, and
model.tests has the model. The clients in talk.tests, timing.tests, stall.tests and reconnects.tests are
scripted with the helpers in peers.tests.
