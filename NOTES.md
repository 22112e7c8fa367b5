# Notes

## Rules that must always hold
1. My action is settled only after everything that could block or redirect it. Actions that depend on
   each other in a circle all fail together, and no other action is called part of a circle.
2. I get exactly one report each morning. However the plans are interleaved before the deadline,
   second tries included, everyone gets the same report and the same ponies get out.
3. Nobody learns my role, my plan or my findings early, except as the game's rules say. What my limits
   let me do tonight tells me nothing of how my earlier plans turned out, or of anyone else's plans.
4. A pony never gets out of a stall that is really being guarded, or that nobody unlatched.
5. No plan that breaks one of my limits is ever accepted, even after a rejoin, and no limit refuses a
   plan that keeps to it.
6. I only go out if I lost my pony, had more votes than every other choice or quit, and I never go out
   twice. No night or day begins with a player in it who has quit.
7. I can't be kicked from a match while I'm connected, or until I've been cut off for 60 seconds without
   a break. The match then goes on just as if I had typed `quit` at that moment, so every rule on
   quitting covers a kick too.
8. If my machine stops answering, I count as cut off within 75 seconds, but never just for typing nothing.
9. Players who are out have no say. While a match lasts, nothing that they do, short of quitting, changes
   it or anything that those who are in can see. This doesn't cover a room's closing once nobody is
   connected, or the tries of a shared address.
10. When the match ends, every night is explained, as it really happened.
11. A key that has lost its place never gets one back, and shows nothing of a later match.

## Other rules that a player would notice
These are the ones that neither SPEC.md nor README.md gives.

### Roles and limits
- If every culprit who was dealt `unlatch` is out, the first of the other culprits by name inherits it.
  One who is in still holds it, even if a limit stops them. An heir has the limits of the first culprit by
  name who was dealt it, and only the heir's own plans count against them.
- `role` refuses a limit before any power, a number that's missing or out of range, the same limit twice
  on a power, and a power that's named twice if either mention has limits.
- Wherever a role is shown, limits follow their power, in the order `from`, `uses`, `rests`, `roams`. A
  plan that breaks several is refused for the first of those.
- Limits are counted for each player and each power, and afresh in each match. `notes` counts tonight's
  plan, and the story marks each plan of a power that has `uses`, as in "use 1 of 2".
- The night's prompt offers only the powers for which some plan would be accepted. For each limited power
  it says why it can't be used, or else the uses left and who, of those still in, can't be named. A player
  who can use no power is still waited for until they `sleep`.

### Nights and days
- You can only name players who are still in, and yourself only to swap, to watch or in a vote. A swap can
  still send you to your own stall, where you can let your own pony out, but not distract yourself.
- A plan or a kick that's refused changes nothing, and nobody else hears it. A second plan is refused even
  after a rejoin, with words that say which plan stands.
- "Could block or redirect" is judged from the plans as they were handed in. A distraction that a swap
  could send to you counts as one that could block you, even if that swap then fails. So a circle can fail
  although one of its links wouldn't have come about, and a guard may be told in the story before an
  intruder whom they could never have met.
- Being watched or followed doesn't stop your action, so two players who follow each other both succeed.
  Nor does losing your pony that night.
- A distracted or tangled action leaves no footprints. An intruder who was turned away does, and a swap
  leaves them at both stalls. A guard hears that someone tried the latch, but not who. The report of a
  player who was out says so.
- The tally names the players who didn't vote, unless they have quit.
- If the last culprit and the last honest player go out together, the honest win.
- The first round that counts towards a draw goes by the roles that were dealt, in or out. Later quiet
  rounds count, even if no uses are left.

### Quitting, kicks and being cut off
- A quitter can't come back to the match, and is no longer waited for or listed by `who`. Until that night
  or day ends they can still be named, and their role stays secret. With no plan, they sleep.
- The night or the vote is settled first. Then the quitters go out, and are announced in order of name,
  and then the winner is judged. A quitter who has just lost their pony or been sent home goes out that
  way alone. The story tells of a quitter with that night or day, and the round isn't a quiet one.
- For a kick during a match, the room hears "Ann has kicked Fay, who was cut off." in place of "Fay has
  left." A kick isn't a ban, so anyone who knows a room's code can come back between matches.
- A kick during a match is refused for the first of these: the sender isn't the host, nobody in the room
  has that name, that player is out, that player is connected, or it's too soon. If it's too soon, the host
  is told how many seconds remain, rounded up. They count from when the room was last told that the player
  was cut off, and run on across nights and days.
- A member counts as cut off once their machine has answered nothing for 30 to about 62 seconds. So does
  one whose client has stopped reading, once their machine has had no room for more for 30 seconds.
- Whoever rejoins sees their notes, even if they missed nothing, so a report can appear there again.
  Talk, tallies and the story that were sent down a dead connection aren't repeated, but `story` works.
  If their plan stands, they aren't offered their powers.
- A key gets the last match's story however it lost its place, even by a `quit` or a kick in the next match.
  One whose own `quit` or kick ended the match had no place by then. The connection stays outside the room,
  nobody else hears anything, and it doesn't keep the room open.

### Rooms
- Nobody can join during a match. Between matches, someone who is cut off loses their place at the next
  start, or if a newcomer needs the place or the name. Before their first match they lose it at once.
- Between matches, `roles` counts just the players whom `start` would keep at that moment, and at least six.
- The host plays, as one of the six to twelve, and knows no more than the others.
- Everyone hears "Bob is now the host." once for each change, even if Bob is a newcomer to a room whose
  members are all cut off. At dawn or dusk it follows the news and the report, and comes before the prompt
  or the verdict. Nothing is said when a room opens, or when it's left with no host.
- A room closes when its last member leaves, or when nobody has been connected to it for ten minutes.

### The server's limits
- A name is 1 to 16 letters, in any case, and can't be "nobody". A line has at most 500 bytes of UTF-8,
  and no control characters. A client that isn't in a room is dropped after ten silent minutes.
- After a burst of 40 lines, a client is slowed to five a second. One who rejoins starts with no burst.
- The server holds up to 1,000 rooms, and 20 from one address. An address may try to `host`, `join` or
  `rejoin` 500 times, and then five times a second.
- Once 16 KB is waiting for a player, further talk is skipped, but never the referee's news. A player
  with over 256 KB waiting loses their place at the next start.
