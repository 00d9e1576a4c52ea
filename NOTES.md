# Notes

## Open questions
- **When does "the replay" start?** Subscribers pick their own speeds, so they can't share a clock.
  Each one's replay starts when it subscribes, at the first timestamp of all the feeds. To start
  several together, the operator pauses, lets them subscribe, seeks if need be, and resumes.
- **Whose speed wins?** The operator's replaces that of every subscription that exists. One that's
  made later has the speed that it asks for, and isn't affected by an earlier seek either.
- **What does a seek do to "never early" and "timestamp order"?** Both start again from the time that
  was sought. The subscriber is told, and its sequence numbers carry on.
- **Should a file whose timestamps go backward be refused?** It's accepted, and its messages are sent
  in timestamp order like any others.

## Rules that must always hold
1. I get my messages in timestamp order. Equal timestamps come in the order of their files on the
   command line, and then in their order within the file.
2. I never get a message before the start of my replay, plus its offset from the first timestamp
   divided by the speed, plus the pauses.
3. I get every message of my instruments once, however the operator pauses, resumes or changes speed.
4. My sequence numbers rise by exactly one for each message.
5. If I can't keep up, I'm warned. I'm cut off only if my backlog passes the limit, and then I'm told
   the last sequence number that I was sent.
6. When I reconnect with the last number that I got, I carry on with the very next message.
7. Only an operator can pause, resume, change speed or seek.
