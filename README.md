# Night at the Stables

Someone at the riding school keeps letting the ponies out. This is a TCP server for a hidden-role
game in which six to twelve friends try to find out who. The host composes the roles, and the server
referees the nights.

## Running it

    stet build
    tmp/main --listen 127.0.0.1:7654

Listen on `0.0.0.0:7654` to let other machines in. Rooms are kept in memory, so a restart ends them,
and the connection isn't encrypted. Each player connects with any line-by-line client, such as
`nc 127.0.0.1 7654`. One of them opens a room:

    host Ann

That prints the line that the others type to join. The host can then `start` with the house's roles,
or compose some first. Players who are left over are Stablehands, who are honest and have no powers.

    role Thief culprit unlatch distract
    role Vet 2 honest guard watch
    role Joker honest swap follow
    start

`help` lists every command. If you're cut off, connect again and type the `rejoin` line that you were
given. What you missed is waiting, and `notes` shows your role and your reports again.

## The game

Each player has a stall, with a pony in it and their name on the sign. Everyone knows which roles are
in the match, but only the culprits know who the culprits are, and they can `whisper` to each other.

**By night,** each player secretly chooses to `sleep`, or to use one of their role's powers.

| Power | What it does |
|-|-|
| `unlatch NAME` | Lets their pony out, which puts them out of the match |
| `guard NAME` | Turns away anyone who comes to unlatch their stall |
| `distract NAME` | Makes their action fail |
| `swap NAME NAME` | Swaps two signs, so that any other power aimed at one stall reaches the other |
| `follow NAME` | Tells you which stalls they went to |
| `watch NAME` | Tells you who else came to their stall |
| `search NAME` | Tells you whether they are honest or a culprit |

An action is settled only after everything that could block or redirect it. Actions that depend on
each other in a circle all fail, as when Ann and Bob distract each other, or when two players swap
the same sign. In the morning each player gets one private report, which never says that a swap
misled them.

**By day,** players debate with `say`, and then `vote NAME` or `vote nobody`. Whoever has more votes
than every other choice is sent home. The role of anyone who goes out is shown to all.

The honest win when no culprit is left, and the culprits win when they are as many as the honest.
Three rounds in a row with nobody going out are a draw. Then the server explains every night:

    Night 1, as it really happened:
      Fay set out to swap the signs of Dan and Bob, and did.
      Cat set out to unlatch Bob's stall, but the swap by Fay led to Dan's stall. Dan's pony got out.

NOTES.md has the finer rules, and the questions that the spec left open.

## What's proved, and what's tested

These are proved, for any plans and votes:

- Each action is settled once, and after all that it depends on, unless the two share a circle.
- An action fails as tangled exactly when a chain of dependence leads from it back to itself.
- No action is settled too early: every other outcome is what the rules call for, given how the whole
  night turned out. That nothing counts as a dependence needlessly is only tested.
- A pony never gets out of a stall that a guard reached, or on a night when nobody set out to unlatch.
- Two players' plans leave the match in the same state, whichever is handed in first.
- The night that's recorded is the one that was planned. It puts out just those who lost a pony, and a
  day puts out just the player with more votes than every other choice.
- Players who are out have no plan and no vote. Nobody uses a power that their role lacks, except
  that a culprit may inherit unlatching.
- The story is only ever put together for a match that is over.

The rest is only tested: what the reports and the story say, that each player gets one report each
morning, that secrets reach only their owners, the deal, who wins, the commands, the clock, rejoining
and the limits. The tests include generated matches, players who type at once on a simulated network,
and twenty full rooms on real sockets. Indexes and lookups are checked at run time, and a failed check
ends one connection or one room.

## The code

| In src/ | |
|-|-|
| order, night, night_rules | The referee, and the rules that it's proved against. Lemmas are in proofs/ |
| cast, vote, morning, game | Roles, votes, findings and the course of a match |
| narrator, story, help, words | What players read |
| command, room, room_play, outbox | Commands, and a room's members and clock |
| state, talk, main | The shared rooms, one connection, and the listener |
