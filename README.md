# Night at the Stables

Someone at the riding school keeps letting the ponies out. This is a TCP server for a hidden-role
game in which six to twelve friends try to find out who. The host composes the roles, and the server
referees the nights.

## Running it

    stet build
    tmp/main --listen 127.0.0.1:7654

Listen on `0.0.0.0:7654` to let other machines in. Rooms are kept in memory, so a restart ends them,
and the connection isn't encrypted. Each player connects with any line-by-line client, such as
`nc 127.0.0.1 7654`. One of them opens a room:

    host Ann

That prints the line that the others type to join. The host can then `start` with the house's roles,
or compose some first. Players who are left over are Stablehands, who are honest and have no powers.

    role Thief culprit unlatch distract
    role Vet 2 honest guard watch
    role Joker honest swap follow
    start

`help` lists every command. If you're cut off, connect again and type the `rejoin` line that you were
given. What you missed is waiting. Since lines can be lost before the server notices that you've gone,
you're also shown your `notes`, which have your role and your reports, and who is out. If you've
handed in tonight's plan, you're told which plan stands.

If you had a place when a match ended and have since lost it, your `rejoin` line still gets you that
match's verdict and story, though not a place. That works until the room's next match ends or the room closes.

If your machine stops answering, as when a laptop is closed, you count as cut off within 75 seconds. A
break of ten seconds does no harm, and nor does typing nothing. This relies on the server's TCP timers, and
has only been tried on Linux. The server logs any timer that its system won't set.

## The game

Each player has a stall, with a pony in it and their name on the sign. Everyone knows which roles are
in the match, but only the culprits know who the culprits are, and they can `whisper` to each other.

**By night,** each player secretly chooses to `sleep`, or to use one of their role's powers. The first
plan that's accepted is final.

| Power | What it does |
|-|-|
| `unlatch NAME` | Lets their pony out, which puts them out of the match |
| `guard NAME` | Turns away anyone who comes to unlatch their stall |
| `distract NAME` | Makes their action fail |
| `swap NAME NAME` | Swaps two signs, so that any other power aimed at one stall reaches the other |
| `follow NAME` | Tells you which stalls they went to |
| `watch NAME` | Tells you who else came to their stall |
| `search NAME` | Tells you whether they are honest or a culprit |

An action is settled only after everything that could block or redirect it. Actions that depend on
each other in a circle all fail, as when Ann and Bob distract each other, or when two players swap
the same sign. In the morning each player gets one private report, which never says that a swap
misled them.

**Limits.** In `role`, the host may follow each power with limits, in any order. Everyone can see them.

    role Inspector honest search uses 2 from 2 watch

| Limit | The player may use that power |
|-|-|
| `from N` (2 to 9) | On night N and later |
| `uses N` (1 to 9) | At most N times in a match |
| `rests` | Never on two nights running |
| `roams` | Only on names that they didn't give it the night before. For a swap, both must be new |

A plan counts as a use once it's accepted, however it turns out. The night's prompt says what your
limits leave you, and `notes` says how many uses are left. Nobody else learns that until the story.

**By day,** players debate with `say`, and then `vote NAME` or `vote nobody`. Votes are public, and
can be changed until the day ends. Whoever has more votes than every other choice is sent home, and a
missing vote counts for `nobody`. The role of anyone who goes out is shown to all.

Beware that long talk can wrap on your screen so that part of it looks like the referee's words, such as a
report. `notes` has your true reports.

A player who types `quit` goes out when the night or the day that's under way ends. If they hadn't
voted, they count for nothing. Being cut off isn't quitting.

If someone isn't coming back, the host can `kick NAME` once they've been cut off for 60 seconds without
a break. That counts as their `quit`: they're no longer waited for, a plan or a vote of theirs stands,
and they can't come back to the match. Between matches, the host can kick anyone at once.

The host is the earliest to have joined of those who are connected and, during a match, still in. If there
is nobody like that, there's no host, and the host's commands are refused.

Until the match is over, only those who are out hear that one of them has been cut off or is back, or see
that in `who`. Nobody waits for a player who is out, so they can't be kicked. Everyone hears if they quit.

The honest win when no culprit is left, and the culprits win when they are as many as the honest.
Three rounds in a row with nobody going out are a draw, not counting those before the first night on
which any culprit's role may unlatch. Then the server explains every night:

    Night 1, as it really happened:
      Fay set out to swap the signs of Dan and Bob, and did.
      Cat set out to unlatch Bob's stall, but the swap by Fay led to Dan's stall. Dan's pony got out.

NOTES.md has the finer rules.

## What's proved, and what's tested

These are proved, for any plans, votes and commands. Several share one gap: where a rule says that a
plan, a vote or a kick is accepted, the proof is of the code that judges it. That your line gets to that
code, as you typed it and under your own name, is only tested.

**The night**
- One action depends on another exactly when the other could block or redirect it, supposing that any
  swap might succeed or fail. src/night_rules.stet has the exact meaning.
- Each action is settled once, and after all that it depends on, unless the two share a circle.
- An action fails as tangled exactly when a chain of dependence leads from it back to itself. Only
  swaps and distractions ever do, and two players who distract each other always do.
- No action is settled too early: every other outcome is what the rules call for, given how the whole
  night turned out.
- A pony never gets out of a stall that a guard reached, or on a night when nobody set out to unlatch.
- A plan that's accepted stands until the night is settled, and one that's refused changes nothing. Two
  players' plans leave the match in the same state, whichever is handed in first. That a whole night's
  lines give the same morning in any order is only tested.

**The morning**
- Whenever a night ends, exactly one report is queued for each member, even one who is cut off. None
  is sent at any other time, except in `notes` and the story. Making a report can't crash.
- The report of a player who was in is about their own plan, and what it finds is true and complete:
  the footprints, the visitors, the side, and whether the latch was tried. Its wording is only tested.
- What is queued stays there until the member's connection takes it, or they lose their place. Sending
  it over the socket, and catching up a player who rejoins, are only tested.

**Secrets**
- The lines that give a player their role, prompt, report or notes are queued for that player alone.
  Only the key of someone who still has a place gets that place, and any other changes nothing in the room.
  That keys differ and are long, and which story a lost key gets, are only tested.
- Nobody else hears anything when you type `who`, `roles`, `notes`, `story`, `powers` or `help`, or hand
  in a plan while others are still choosing. That the night's last plan stays secret too is only tested.
- Only the culprits who are in hear a whisper.
- Your role, your prompt and the referee's answer to your plan tell you nothing of anyone else's plans,
  of how any plan turned out, or of who holds which role among those who are in. The exception is that a
  culprit learns who the other culprits are, and whether any who is in holds `unlatch`.
- The news at dawn and dusk, and its recap when you rejoin, depend only on the votes, who has quit, who
  went out and their roles.
- That no other line gives a secret away, such as those of `who`, `roles` and `notes`, is only tested.

**The match**
- A deal hands out just the roles of the cast, one to each player, with fewer culprits than honest
  players and a culprit who can unlatch. Filling up the cast, shuffling it, passing it to the match, and
  that a fair one is accepted are only tested.
- A night or a day doesn't end before its deadline unless everyone who is in has chosen, quit or been
  kicked. Setting that deadline, and that either ends promptly, are only tested.
- A vote is accepted exactly when it's day and the voter is in.
- A plan is accepted exactly when it's night, its player is in and has no plan yet, and any power in it
  is theirs or inherited and keeps to its limits. A swap must also name two different signs, and only a
  swap or a watch may name its own player. That plans and votes can only name players who are in is only
  tested.
- Nobody ever has more plans with a power than its `uses` allows. An heir's limits are those of the first
  culprit who was dealt `unlatch`. If no role has limits, they refuse no plan and put off no draw.
- A power is judged usable tonight exactly when some well-aimed plan with it would keep to its limits.
  Putting that in the prompt, the uses and the names that the prompt and `notes` give, and which limit a
  refusal names are only tested.
- No command but `quit` from a player who is out can change the match or be heard by those who are in, and
  nor can their hanging up or rejoining. That `who` and a refused kick don't show whether they're
  connected is only tested.
- The host is always connected and, during a match, in. There is a host whenever anyone is like that.
- The night that's recorded is the one that was planned, and is never rewritten. It puts out just those
  who lost a pony or quit, and a day puts out just those who quit and the player with more votes than
  every other choice. A quitter's missing vote isn't counted. The wording of the dawn and of the tally
  is only tested.
- During a match, the only commands that take anyone out of the room are their own `quit` and a `kick`
  that names them, and being cut off doesn't touch the match. A player counts as having quit exactly when
  they've left the room, and no night or day begins with such a player in it.
- Nobody is kicked from a match while they're out or connected, or until 60 seconds after they were last
  cut off. Otherwise the host's kick is accepted. Noticing that a connection has ended or gone silent, that
  only the host can kick, the seconds that a refusal gives, and that all else then goes as after a `quit`
  are only tested.
- A quitter is recorded as leaving once, and not if they have just gone out in another way. That a
  player who is already out can't lose a pony or be sent home is only tested.
- A match is won or drawn exactly when the rules above say so.
- The story is queued for every member when a match ends, and is never put together before then. What
  it says is only tested.

Parsing, the clock, who is the host, who loses their place, the server's limits, and that a refused
command is undone are only tested too. The tests include generated matches, twin matches that differ
only in their secrets, players who type at once or at the deadline on a simulated network, and twenty
full rooms on real sockets. Machines that go silent are tested by slow/silence.py, which takes two minutes
and is run by hand.

The proofs don't rule out a crash, except in making a report. Elsewhere, indexes and lookups are checked
as the server runs, and a failed check ends one connection or one room.

## The code

| In src/ | |
|-|-|
| order, night | The referee |
| cast, limits, vote, morning, game | Roles and their limits, votes, findings and the course of a match |
| night_rules, morning_rules, game_rules, secrecy | The rules that the code is proved against. Lemmas are in proofs/ |
| narrator, story, help, words | What players read |
| command, room, room_play, room_secrets, outbox | Commands, a room's members and clock, and who is told what |
| state, talk, main | The shared rooms, one connection, and the listener |
