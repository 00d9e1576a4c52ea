# replayer

Replays recorded market feeds to subscribers over TCP, as one stream in timestamp order, at the speed
that each asks for. An operator can pause, resume, change speed or seek for all of them at once.

**The server is for a trusted network.** Anyone who can reach it can subscribe, and one client can use
up the connections, memory and resumes that others need.

    stet build
    OPERATOR_TOKENS=olga:change-this-token-first tmp/main --listen 127.0.0.1:9000 sample/nyse sample/arca

Then, in bash:

    $ exec 3<>/dev/tcp/127.0.0.1/9000; echo 'SUBSCRIBE 2 IBM' >&3; head -n 6 <&3
    OK 5a8dcebcda9701d011a10c0c3f01a260
    MSG 1 nyse 34200000000000 IBM QUOTE 231.10 231.14
    MSG 2 nyse 34201000000000 IBM TRADE 231.11 100
    MSG 3 arca 34201000000000 IBM TRADE 231.12 200
    MSG 4 arca 34206000000000 IBM TRADE 231.15 50
    END 4

## Rehearsing part of the day
`WINDOW FROM START UNTIL SPEED INSTRUMENT...` asks for the messages from FROM up to, but not including,
UNTIL. Those before START are the warm-up. They come as fast as you read them, however slow that is,
and are never backlog. Then comes `LIVE`, and the rest at your speed. In this rehearsal, message 5
comes a second after `LIVE`:

    $ exec 3<>/dev/tcp/127.0.0.1/9000
    $ echo 'WINDOW 0 34201000000000 34205000000000 2 IBM GE' >&3; head -n 8 <&3
    OK 1fad0aadac28302627b376b6788aa85d
    MSG 1 nyse 34200000000000 IBM QUOTE 231.10 231.14
    MSG 2 arca 34200500000000 GE QUOTE 171.20 171.24
    LIVE 34201000000000
    MSG 3 nyse 34201000000000 IBM TRADE 231.11 100
    MSG 4 arca 34201000000000 IBM TRADE 231.12 200
    MSG 5 nyse 34203000000000 GE TRADE 171.22 300
    END 5

With START equal to UNTIL, it's a backtest, with no waiting:

    $ exec 3<>/dev/tcp/127.0.0.1/9000
    $ echo 'WINDOW 34201000000000 34207000000000 34207000000000 1 IBM' >&3; head -n 6 <&3
    OK 43c63ebdf6b46d36ddf019548e4ff590
    MSG 1 nyse 34201000000000 IBM TRADE 231.11 100
    MSG 2 arca 34201000000000 IBM TRADE 231.12 200
    MSG 3 arca 34206000000000 IBM TRADE 231.15 50
    LIVE 34207000000000
    END 3

`LIVE` arrives behind whatever the system has buffered, which can be some hundreds of KB or more. Your
clock starts when the server begins to write that line, so it's already running while you read the last
of the warm-up. To avoid that, or to start several strategies together, the operator sends `PAUSE`,
lets each read its `LIVE`, and then sends `RESUME`. `SEEK 0` repeats every rehearsal.

## Adding an instrument
Send `ADD INSTRUMENT` at any time after your first line. `ADDED` gives the earliest timestamp that
wasn't due yet on your clock, and the instrument's messages from then on come with the others. Here GE
is added two seconds in, so its first message isn't sent:

    $ exec 3<>/dev/tcp/127.0.0.1/9000
    $ echo 'SUBSCRIBE 1 IBM' >&3; sleep 2; echo 'ADD GE' >&3; head -n 8 <&3
    OK 71034b472fa6311fddcb0f1c826ab180
    MSG 1 nyse 34200000000000 IBM QUOTE 231.10 231.14
    MSG 2 nyse 34201000000000 IBM TRADE 231.11 100
    MSG 3 arca 34201000000000 IBM TRADE 231.12 200
    ADDED GE 34202001679001
    MSG 4 nyse 34203000000000 GE TRADE 171.22 300
    MSG 5 arca 34206000000000 IBM TRADE 231.15 50
    END 5

The instrument stays through resumes. After a seek, it's like those that you asked for at the start.

## Feeds and options
Each line of a feed is `TIMESTAMP INSTRUMENT PAYLOAD`, with single spaces. A timestamp is a whole
number of nanoseconds, from any epoch that the feeds share. The payload is optional, and is passed on
untouched. Lines end with LF or CR LF, and the server doesn't start if one has a CR inside it. Equal
timestamps go in the order of their files on the command line, and then of their lines. A folder stands
for its files, in order of name.

The feeds are held in memory. Ten million messages (440 MB) load in under two seconds, and take
850 MB, or 1.2 GB while they load. A subscription takes up to a bit for each instrument in the feeds,
and 10,000 are kept for resumes, so allow another 1.25 GB for each million instruments. Each
instrument that a subscriber adds takes some tens of bytes more, until the next seek. New subscribers
and additions are refused once 70% of the memory is in use.

A subscriber's connection takes about 14 KB, and another 64 KB is set aside in case it stalls, or 320 KB
while it has many requests waiting. New subscribers, additions and reconnects are all refused if that
would come to over 85% of the memory. So with `STET_MEMORY=256M` and two million messages (92 MB),
there's room for about 660 subscribers.

| Setting | Meaning |
|-|-|
| `--listen HOST:PORT` | Where subscribers and operators connect. Anyone who can reach it can subscribe. |
| `--max-backlog N` | Cut off a subscriber that's more than N messages behind. The default is 100,000. |
| `--warn-backlog N` | Warn one that's more than N behind. The default is a tenth of the limit. |
| `OPERATOR_TOKENS` | `name:token` pairs, with commas between. Without it, there's no operator. Make them long and random, since guesses from a private network aren't slowed. |

## Protocol
Everything is a line of text. A client's first line is one of these:

| Line | Meaning |
|-|-|
| `SUBSCRIBE SPEED INSTRUMENT...` | Start a replay. A speed is from 0.001 to 1000000, with up to three decimals. `*` is every instrument. |
| `WINDOW FROM START UNTIL SPEED INSTRUMENT...` | Start a replay of part of the day. The first three are timestamps, with FROM ≤ START ≤ UNTIL. |
| `RESUME ID SEQUENCE` | Carry on after the last message that arrived whole, or 0 if none did. |
| `OPERATOR TOKEN` | Sign in to give commands. The reply is `OK`. The token is the rest of the line, without the blanks around it. Spaces inside it have to match exactly. |

After that, a subscriber may send `ADD INSTRUMENT`, with one name. Each gets one answer, in order. Any
other line, or one of over 256 bytes, is ignored. A subscriber is sent these:

| Line | Meaning |
|-|-|
| `OK ID` | The id to resume with. Whoever has it can take the subscription over. |
| `MSG SEQUENCE FEED TIMESTAMP INSTRUMENT PAYLOAD` | A message. Sequence numbers start at 1. |
| `LIVE TIMESTAMP` | A window's warm-up is over, and its clock starts from this time. It comes again after a seek, and after a resume that had no message since. `SUBSCRIBE` never gets it. |
| `SEEK TIMESTAMP` | The operator moved the replay to this time. A window stays as it was asked for. |
| `ADDED INSTRUMENT TIMESTAMP` | The answer to an `ADD`. The instrument's messages from this time on will come, within any window. After `END`, it's followed by what's now left and another `END`. |
| `UNKNOWN NAME` | The answer to an `ADD` of `*`, or of a name that's in no feed. The stream carries on. |
| `FULL NAME` | The answer to an `ADD` that there's no room for. It adds nothing, the stream carries on, and you may ask again later. An instrument that you already have always gets `ADDED`. |
| `END SEQUENCE` | That was the last message. The connection stays open, in case of a seek or an `ADD`. |
| `SLOW BACKLOG` | A warning: at least this many messages were due and couldn't be sent. |
| `CUT SEQUENCE` | The backlog passed the limit, and this was the last message sent. The connection closes. |
| `ERROR REASON` | The connection closes. After `ERROR the server is full`, which comes in place of `OK`, you may try again later, even with a `RESUME`. |

An operator sends `PAUSE`, `RESUME`, `SPEED SPEED` or `SEEK TIMESTAMP`, and gets `OK` or
`ERROR bad command`. NOTES.md has the finer points.

## What's proved, and what's tested
**Proved of the merge:**
- Every line of a feed that isn't blank becomes exactly one message, and there are no others.
- No message has a CR or an LF in it. Feeds are refused if they have a CR that isn't just before an LF
  or the end of its file.
- The messages are in timestamp order, with ties by file and then by line.
- A new subscriber is signed up for all the messages of the instruments that it named, and no others.

These start from the files' bytes. Finding the files, accepting good ones, and reading a timestamp
and an instrument from a line are only tested.

The next four groups are about what the server decides to send. Getting those lines to you is only
tested. The proofs take the time and the backlog limits as given, and don't rule out a hang or
a crash.

**Proved of your stream:**
- Your messages come in that order, numbered one after another. None is skipped or repeated, unless
  the operator seeks or you reconnect and ask for it again. A pause or a change of speed doesn't move
  your place.
- You get `SEEK` before any message that follows the seek, and no `END` while you're owed a message.
- No message comes before your clock reaches its timestamp. Your clock starts at the first timestamp,
  or at a window's START if that's later. It runs at the speed, stands still in a pause or a warm-up,
  and jumps ahead only in a seek.
- The server never plans to wait past the time when your next message is due.
- When your backlog is checked, you're warned or cut off if it's over the limit for that, and never
  otherwise. A long backlog may take several checks to count.
- You're warned before you're cut off, and not again until you've caught up or reconnected. `CUT` gives
  the number of your last message.
- Once the server finds that it's sending you the last of what's due, you're warned afresh the next time,
  however much more is due by your next turn. That's unless you fall behind in that very write.
- When you reconnect, you carry on just after the number that you give, with no backlog or warning
  left over. Each number since the latest seek still stands for the same message.
- The server searches the feeds for you a few thousand messages at a time, and each turn gets closer.
  That this keeps others from waiting is only tested, for reconnects and warm-ups.

Waits, backlogs and catching up are measured from the server's last look at your clock. That it looks
again each time is only tested. So it's proved that a message is never early, but only tested that it
comes on time and that a subscriber who falls behind is noticed.

**Proved of a window:**
- It begins with your first message at or after FROM. You get none from outside it, and no command or
  reconnect changes its times. You get no `END` before `LIVE`, or while one of its messages is left.
- The messages before `LIVE` are just those before START. You never wait for them or for `LIVE`, even
  in a pause.
- Your backlog isn't checked during the warm-up, and none of its messages counts as backlog later. But
  it ends when the server sends `LIVE`, and not when you read that. So you can fall behind, and even be
  cut off, while you read the last of it.
- `LIVE` gives the latest of START, the first timestamp and the latest seek. Your clock stands at that
  time until the server has decided to send the line, and is let go before you next wait. That it stands
  until the server begins to write the line is only tested.
- A seek to before FROM or the first timestamp goes to the later of the two. After any seek, you're
  owed another `LIVE`. You're owed one after a reconnect too, unless your number is of a message since
  both the latest `LIVE` and the latest seek. `SUBSCRIBE` never gets `LIVE`.

**Proved of an added instrument:**
- From the time that `ADDED` gives, its messages come like your others: in order, once, not early, and
  within any window.
- That time isn't due yet. It's your clock's time or a nanosecond later, and which of the two is only
  tested. If you had already added the instrument from a later time, it's that time again.
- You gain no other message and lose none. If you had the instrument, you gain none at all. Your
  numbers and your clock aren't disturbed.
- It stays added. After the operator's next seek, you have it as if you had asked for it at the start.
- An `ADD` adds nothing once its connection has been taken over.
- Your `ADD` changes nobody else's messages, numbers or clock. But it uses memory that everyone shares.
- It gets `FULL` only if there's no room and you don't have the instrument. Your subscription is then
  still yours, with the same messages, numbers and clock. Telling whether there's room is only tested.

**Proved of all the subscriptions together:**
- A command applies to every one, connected or not. A pause lasts until the operator's `RESUME`, and
  also holds those that are made during it.
- An id is made of at least 16 random bytes. If there's room, a reconnect is accepted if it has the exact
  id and a number that has been sent, and never otherwise. The old connection then loses the subscription.
- Other subscriptions have no bearing on what you're sent next, or on why a reconnect is refused, unless
  the server is full.
- Nobody gets a subscription or resumes one unless a check of the memory has found room for its
  connection, and that's then set aside. That it's enough, so that others' stalls and additions end no
  connection, is only tested.
- A subscription is forgotten only once it has been left, and 10,000 others have been left since.
- A connection gives no command until its token has been accepted. The check of the token is
  Stet's own.

**Only tested:** reading the options and their defaults, parsing what clients send, carrying each
request to the rules and waking subscribers after it, noticing a full socket or a connection's end,
writing the lines, that `LIVE` and `END` come, that each `ADD` gets one answer and where that comes in
the stream, ignoring a subscriber's other input, the time limits on connections, what a connection
keeps in memory, a full server or memory, a shutdown, and keeping ids and tokens out of the log and of
refusals. The tests compare a subscription with a plain model, script clients on a simulated network,
and run a million messages, a backtest of four million, the longest first lines, floods of `ADD`, a
subscriber that falls behind twice among fifty others, and crowds of resumes, warm-ups and up to 1,000
stalls through the built server. Which tokens can sign in is tested with drawn ones.

**Neither:** how late a message is when the machine is overloaded, and how long a new client then
waits to be let in.

## The code
| In src/ | Job |
|-|-|
| feed_files, tape | Read the feeds, and merge them |
| pace, window, subscription, replay | The rules: a clock, a part of the day, one subscriber's stream, and all the subscriptions |
| clock_task | The one task that owns that state |
| room | The memory that's set aside for connections |
| talk, subscriber, operator | The connections |
| outbox | The lines that a connection is writing, a piece at a time |
| requests, inbox | Find a subscriber's `ADD` lines, and carry them out |
