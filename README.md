# Night at the Stables

Someone at the riding school keeps letting the ponies out. This is a server for a hidden-role game in
which six to twelve friends try to find out who. One of them, the host, composes the roles. The server
deals them in secret, referees each night, counts each day's votes, and explains what really happened
once the match is over. Players need only a line-by-line TCP client, such as `nc`.

## Running a match

Build the server and start it:

    stet build
    tmp/main --listen 127.0.0.1:7654

To let other machines in, listen on `0.0.0.0:7654`. Connections aren't encrypted. Rooms are kept in
memory, so a restart ends them.

This example goes from an empty room to the first morning. Open six terminals, one for each player, and
run `nc 127.0.0.1 7654` in each. Then type each line below in the terminal of the player on its left.
Ann's first line opens a room, and the server tells her its six-letter code. The others type that code
in place of `ROOM`.

| Player | Types |
|-|-|
| Ann | `host Ann` |
| Bob | `join ROOM Bob` |
| Cat | `join ROOM Cat` |
| Dan | `join ROOM Dan` |
| Eve | `join ROOM Eve` |
| Fay | `join ROOM Fay` |
| Ann | `role Thief culprit unlatch distract watch` |
| Ann | `role Rider 5 honest distract watch` |
| Ann | `start` |

Each player is now told their role, and has two minutes to hand in a plan for the first night. Both of
these roles can distract and watch, so the following plans work whoever is the Thief.

| Player | Types |
|-|-|
| Ann | `distract Bob` |
| Bob | `distract Ann` |
| Cat | `watch Eve` |
| Dan | `watch Eve` |
| Eve | `sleep` |
| Fay | `sleep` |

The last plan ends the night. Ann and Bob learn that their plans got tangled, and Cat reads this:

    The sun is up, and every pony is in its stall.
    Report 1: You watched the stall marked Eve, and saw Dan.

    Day 1, with Ann, Bob, Cat, Dan, Eve and Fay. Debate with "say", then "vote NAME" or "vote nobody".
    It ends in 300 seconds, or when everyone has chosen.

Nights and days then take turns until the match is over. Type `help` at any time to see every command.

## The game

Each player has a stall, with a pony in it and their name on the sign. Everyone knows which roles are
in the match, but only the culprits know who the culprits are, and they can `whisper` to each other.

### Setting up

The host is the earliest to have joined of those who are connected and, during a match, still in. If there
is nobody like that, there's no host, and the host's commands are refused.

The host can `start` with the house's roles, or first compose some with `role`. Players who are left over
are Stablehands, who are honest and have no powers. A match needs a culprit who has the power to unlatch,
with or without limits, and the culprits have to be fewer than half of the players.

A night lasts up to 120 seconds and a day 300, and the host can set each from 30 to 3600 with
`clock NIGHT DAY`. Either ends as soon as everyone who is in has chosen.

### By night

A match starts with a night. Each player secretly chooses to `sleep`, or to use one of their role's
powers. The first plan that's accepted is final, and whoever hands in none sleeps.

| Power | What it does |
|-|-|
| `unlatch NAME` | Lets their pony out, which puts them out of the match |
| `guard NAME` | Turns away anyone who comes to unlatch their stall |
| `distract NAME` | Makes their action fail |
| `swap NAME NAME` | Swaps two signs, so that any other power aimed at one stall reaches the other |
| `follow NAME` | Tells you which stalls they went to |
| `watch NAME` | Tells you who else came to their stall |
| `search NAME` | Tells you whether they are honest or a culprit |

An action is settled only after everything that could block or redirect it. Actions that depend on
each other in a circle all fail, as when Ann and Bob distract each other, or when two players swap
the same sign. In the morning each player gets one private report, which never says that a swap
misled them.

### Limits

In `role`, the host may follow each power with limits, in any order. Everyone can see them.

    role Inspector honest search uses 2 from 2 watch

| Limit | The player may use that power |
|-|-|
| `from N` (2 to 9) | On night N and later |
| `uses N` (1 to 9) | At most N times in a match |
| `rests` | Never on two nights running |
| `roams` | Only on names that they didn't give it the night before. For a swap, both must be new |

A plan counts as a use once it's accepted, however it turns out. The night's prompt says what your
limits leave you, and `notes` says how many uses are left. Nobody else learns that until the story.

### By day

Players debate with `say`, and then `vote NAME` or `vote nobody`. Votes are public, and can be changed
until the day ends. Whoever has more votes than every other choice is sent home, and a missing vote counts
for `nobody`. The role of anyone who goes out is shown to all.

Players who are in can't `say` anything at night, and those who are out are heard only by each other.

Beware that long talk can wrap on your screen so that part of it looks like the referee's words, such as a
report. `notes` has your true reports.

### How a match ends

The honest win when no culprit is left, and the culprits win when they are as many as the honest.
Three rounds in a row with nobody going out are a draw, not counting those before the first night on
which any culprit's role may unlatch. Then the server explains every night:

    Night 1, as it really happened:
      Fay set out to swap the signs of Dan and Bob, and did.
      Cat set out to unlatch Bob's stall, but the swap by Fay led to Dan's stall. Dan's pony got out.

### Quitting, being cut off and kicks

A player who types `quit` goes out when the night or the day that's under way ends. A plan or a vote
that they had handed in stands, and if they hadn't voted, they count for nothing.

Being cut off isn't quitting: you stay in, and are waited for until the time runs out. Connect again, and
type the `rejoin` line that you were given when you joined. What you missed is waiting. Since lines can be
lost before the server notices that you've gone, you're also shown who is out, and your `notes`, which
have your role and your reports. If you've handed in tonight's plan, you're told which plan stands.

If your machine stops answering, as when a laptop is closed, you count as cut off within 75 seconds. A
break of ten seconds does no harm, and nor does typing nothing. This relies on the server's TCP timers, and
has only been tried on Linux. The server logs any timer that its system won't set.

If someone isn't coming back, the host can `kick NAME` once they've been cut off for 60 seconds without
a break, and that counts as their `quit`. Between matches, the host can kick anyone at once.

Until the match is over, only those who are out hear that one of them has been cut off or is back, or see
that in `who`. Nobody waits for a player who is out, so they can't be kicked. Everyone hears if they quit.

If you had a place when a match ended and have since lost it, your `rejoin` line still gets you that
match's verdict and story, though not a place. That works until the room's next match ends or the room closes.

NOTES.md has the finer rules.

## What is proved

`stet prove` proves everything in this section, for any plans, votes and commands. The proofs are about
the referee and the room, from a command that has been understood to the lines that are queued for each
player. The next section says what they leave out.

**The night**
- One action depends on another exactly when the other could block or redirect it, supposing that any
  swap might succeed or fail. src/night_rules.stet has the exact meaning.
- Each action is settled once, and after all that it depends on, unless the two share a circle.
- An action fails as tangled exactly when a chain of dependence leads from it back to itself. Only
  swaps and distractions ever do, and two players who distract each other always do.
- No action is settled too early: every other outcome is what the rules call for, given how the whole
  night turned out.
- A pony never gets out of a stall that a guard reached, or on a night when nobody set out to unlatch.
- A plan that's accepted stands until the night is settled, and one that's refused changes nothing in
  the match. Two players' plans leave the match in the same state, whichever is handed in first.

**The morning**
- Whenever a night ends, exactly one report is queued for each member, even one who is cut off. None
  is queued at any other time, except in their notes and the story. Making a report can't crash.
- The report of a player who was in is about their own plan, and the facts in it are true and complete:
  the footprints, the visitors, the side, and whether the latch was tried.
- What is queued stays there until the member's connection takes it, or they lose their place.

**Secrets**
- The lines that give a player their role, prompt, report or notes are queued for that player alone.
- Nobody else hears anything when you type `who`, `roles`, `notes`, `story`, `powers` or `help`, or hand
  in a plan that doesn't end the night.
- Nobody hears a whisper unless they are a culprit who is in.
- Your role, your prompt and the referee's ruling on your plan tell you nothing of anyone else's plans,
  of how any plan turned out, or of who holds which role among those who are in. The exception is that a
  culprit learns who the other culprits are, and whether any who is in holds `unlatch`.
- The news at dawn and dusk, and its recap when you rejoin, depend only on the votes, who has quit, who
  went out and their roles.
- No command but `quit` from a player who is out can change the match or be heard by those who are in, and
  nor can their being cut off or rejoining.

**The match**
- A deal has just the roles of the cast, one for each player, with fewer culprits than honest players and
  a culprit who can unlatch.
- A night or a day doesn't end before its deadline unless everyone who is in has chosen, quit or been
  kicked.
- Once its name has been looked up, a vote is accepted exactly when it's day and the voter is in.
- Once its names have been looked up, a plan is accepted exactly when it's night, its player is in and has
  no plan yet, and any power in it is theirs or inherited and keeps to its limits. A swap must also name two
  different signs, and only a swap or a watch may name its own player.
- Nobody ever has more plans with a power than its `uses` allows. An heir's limits are those of the first
  culprit who was dealt `unlatch`. If no role has limits, they refuse no plan and put off no draw.
- A power is judged usable tonight exactly when some well-aimed plan with it would keep to its limits.
- The night that's recorded is the one that was planned, and is never rewritten. It puts out just those
  who lost a pony or quit, and a day puts out just those who quit and the player with more votes than
  every other choice. A quitter's missing vote isn't counted.
- A match is won or drawn exactly when the rules above say so.
- The story is queued for every member when a match ends, and is never put together before then.

**Coming and going**
- The host is always connected and, during a match, in. There is a host whenever anyone is like that.
- Only the key of someone who still has a place gets that place, and any other changes nothing in the room.
- During a match, the only commands that take anyone out of the room are their own `quit` and a `kick`
  that names them, and being cut off doesn't touch the match. A player counts as having quit exactly when
  they've left the room, and no night or day begins with such a player in it.
- A quitter is recorded as leaving once, and not if they have just gone out in another way.
- Nobody is kicked from a match while they're out or connected, or until 60 seconds after the room was
  last told that they were cut off. Once the room has found that a kick comes from the host, it accepts
  it for any other member.

## What is only tested

Nothing in this section is proved.

- **Connections:** Tests check that your line is parsed as you typed it and carried out under your own
  name, that a refused command is undone, and that queued lines reach your socket. They also check the
  server's limits, and that it notices when a connection has ended or gone silent.
- **Wording:** Tests check the words of the reports, the dawn, the tally and the story. They check the
  powers, uses and names that the prompt and `notes` give, which limit a refusal names, and the seconds
  that a refused kick gives.
- **The night:** Tests check that a whole night's lines give the same morning in any order.
- **Secrets:** Tests check that the night's last plan stays secret, and that no other line gives a secret
  away, such as those of `who`, `roles` and `notes`. They check that `who` and a refused kick don't show
  those who are in whether a player who is out is connected, and that keys differ and are long.
- **The match:** Tests check that the cast is filled up, shuffled and passed to the match, and that a fair
  one is accepted. They check that plans and votes can only name players who are in, so that someone who is
  out can't lose a pony or be sent home. They also check the deadlines that the clock sets, and that a
  night or a day ends promptly.
- **Coming and going:** Tests check which player is the host, that each change is announced, and that
  only the host can use the host's commands. They check that all goes after a kick as after a `quit`, who
  loses their place between matches, when a room closes, how a player who rejoins is caught up, and which
  story a lost key gets.

`stet test --scripts` runs the tests. They include generated matches, twin matches that differ only in
their secrets, players who type at once or at the deadline on a simulated network, and twenty full rooms
on real sockets. Machines that go silent are tested by slow/silence.py, which takes two minutes and is
run by hand.

The proofs don't rule out a crash, except in making a report. Elsewhere, indexes and lookups are checked
as the server runs, and a failed check ends one connection or one room.

## The code

| In src/ | What it holds |
|-|-|
| order, night | The referee |
| cast, limits, vote, morning, game | Roles and their limits, votes, findings and the course of a match |
| narrator, story, help, words | What players read |
| command, outbox | The lines that a player types, and those that are waiting for them |
| room | A room's members, with their coming and going, talk and questions |
| room_host, room_play, room_story, room_secrets | The room's other parts: the host, a match that is on, its story, and what one player alone is told |
| state, talk, main | The shared rooms, one connection, and the listener |
| night_rules, morning_rules, game_rules, room_rules, secrecy | The rules that the code is proved against, whose lemmas are in proofs/ |
| scenarios/ | Tests of what players see, by subject |

Each module's own tests are beside it, in a .tests file of the same name.
