# Notes

## Open questions about the spec
- Does rule 16 reach beyond the match? A player who is out keeps the room open by staying connected, so by
  hanging up they can let it close on players who are in but all cut off. And like any stranger, they can
  use up the tries of an address that they share with someone who is in. For now both stand.

## Rules that must always hold
1. My action is settled only after everything that could block or redirect it.
2. Actions that depend on each other in a circle all fail together, and no other action is called
   part of a circle.
3. I get exactly one report each morning. However the plans are interleaved before the deadline,
   second tries included, everyone gets the same report and the same ponies get out.
4. Nobody learns my role, my plan or my findings early, except as the game's rules say.
5. A pony never gets out of a stall that is really being guarded, or that nobody unlatched.
6. Nobody is sent home without more votes than every other choice, and players who are out have no
   say.
7. When the match ends, every night is explained, as it really happened.
8. No night or day begins with a player in it who has quit.
9. I only go out if I lost my pony, was sent home or quit, and I never go out twice.
10. No plan that breaks one of my limits is ever accepted, even after a rejoin, and no limit refuses a
    plan that keeps to it.
11. What my limits let me do tonight tells me nothing of how my earlier plans turned out, or of anyone
    else's plans.
12. A match whose roles have no limits is untouched by the rules for limits.
13. I can't be kicked from a match while I'm connected, or until I've been cut off for 60 seconds without
    a break.
14. After a kick, the match goes on just as if that player had typed `quit` at that moment. So wherever a
    rule speaks of quitting, a kick during a match counts as that player's `quit`.
15. If my machine stops answering, I count as cut off within 75 seconds, but never just for typing nothing.
16. While a match lasts, nothing that a player who is out does, short of quitting, changes it or anything
    that those who are in can see.
17. A key that has lost its place never gets one back, and shows nothing of a later match.

## Other rules that a player would notice
- A match starts with a night. It needs a culprit who can unlatch, and culprits must be fewer than half.
  A limited `unlatch` is enough.
- If every culprit who was dealt `unlatch` is out, the first of the other culprits by name inherits it.
  One who is in still holds it, even if a limit stops them. An heir has the limits of the first culprit by
  name who was dealt it, and only the heir's own plans count against them.
- Rounds before the first night on which any culprit's role may unlatch don't count towards a draw. That
  goes by the roles that were dealt, in or out. Later quiet rounds count, even if no uses are left.
- `role` refuses a limit before any power, a number that's missing or out of range, the same limit twice
  on a power, and a power that's named twice if either mention has limits.
- Wherever a role is shown, limits follow their power, in the order `from`, `uses`, `rests`, `roams`. A
  plan that breaks several is refused for the first of those, and nobody else hears that.
- Limits are counted for each player and each power, and afresh in each match. A plan is a use once it's
  accepted, however it turns out. `roams` goes by the names that were typed, and not the stalls reached.
- The night's prompt offers only the powers for which some plan would be accepted. For each limited power
  it says why it can't be used, or else the uses left and who, of those still in, can't be named.
- A player who can use no power tonight is still waited for until they `sleep`.
- `notes` gives the uses left, counting tonight's plan. Nobody else learns them until the story, even if
  the player goes out. The story marks each plan of a power that has `uses`, as in "use 1 of 2".
- You can only name players who are still in, and yourself only to swap, to watch or in a vote.
- A swap can send you to your own stall. You can then let your own pony out, but not distract yourself.
- "Could block or redirect" is judged from the plans as they were handed in. A distraction that a swap
  could send to you counts as one that could block you, even if that swap then fails. So a circle can fail
  although one of its links wouldn't have come about, and a guard may be told in the story before an
  intruder whom they could never have met.
- Watching and following aren't dependences, so two players who follow each other both succeed.
- Two swaps of the same sign are a circle.
- Losing your pony doesn't stop your own action that night.
- A distracted or tangled action leaves no footprints. An intruder who was turned away does, and a swap
  leaves them at both stalls. A guard hears that someone tried the latch, but not who.
- If the last culprit and the last honest player go out together, the honest win.
- A night lasts up to 120 seconds and a day 300, unless the host sets 30 to 3600. Either ends as soon as
  everyone who is in has chosen.
- Once a plan is accepted, any further plan that night is refused, even after a rejoin, with words that
  say which plan stands. Nobody else hears that. A line that's refused uses nothing up.
- Anyone who rejoins after handing in tonight's plan is told which plan stands, in place of the offer of
  their powers.
- A missing plan is sleep. The missing vote of anyone but a quitter counts for `nobody`, and the tally
  names those players.
- Players who are in can't `say` anything at night. Those who are out are heard only by each other, and
  their morning report says that they were out.
- A player who is cut off is waited for until time runs out, and stays in, unless they're kicked. One who
  quits isn't waited for, can't come back, and is no longer listed by `who`.
- A member counts as cut off once their machine has answered nothing for 30 to about 62 seconds, so a break
  of ten cuts nobody off. So does one whose client has stopped reading, once their machine has had no room
  for more for 30 seconds.
- The 60 seconds before a kick start when the room is told that the player was cut off. They run on across
  nights and days, and start afresh if the player rejoins and is cut off again.
- For a kick during a match, the room hears "Ann has kicked Fay, who was cut off." in place of "Fay has
  left." The news and the story tell of Fay as of any quitter.
- A kick during a match is refused for the first of these: the sender isn't the host, nobody in the room
  has that name, that player is out, that player is connected, or it's too soon. If it's too soon, the host
  is told how many seconds remain, rounded up. A refusal changes nothing, and nobody else hears it.
- Until that night or day ends, a quitter is still in: they can be named, and their role stays secret.
  A plan or a vote that they had handed in stands. With no plan they sleep, and with no vote they count
  for nothing, and the tally doesn't name them.
- The night or the vote is settled first. Then the quitters go out, and are announced in order of name,
  and then the winner is judged. A quitter who has just lost their pony or been sent home goes out that
  way alone. The story tells of a quitter with that night or day, and the round isn't a quiet one.
- Whoever rejoins sees their notes, even if they missed nothing, so a report can appear there again.
  Talk, tallies and the story that were sent down a dead connection aren't repeated, but `story` works.
- Nobody can join during a match. Between matches, someone who is cut off loses their place at the next
  start, or if a newcomer needs the place or the name. Before their first match they lose it at once.
- Between matches, `roles` counts just the players whom `start` would keep at that moment, and at least six.
- Anyone who had a place when a match ended can get its story by `rejoin`, however they lost that place, even
  by a `quit` or a kick in the next match. One whose own `quit` or kick ended the match had no place by then.
  The connection stays outside the room, nobody else hears anything, and it doesn't keep the room open.
- The host plays, as one of the six to twelve, and knows no more than the others.
- Everyone hears "Bob is now the host." once for each change, even if Bob is a newcomer to a room whose
  members are all away. At dawn or dusk it follows the news and the report, and comes before the prompt or
  the verdict. Nothing is said when a room opens, or when it's left with no host.
- A kick isn't a ban, so anyone who knows a room's code can come back between matches.
- A room closes when its last member leaves, or when nobody has been connected to it for ten minutes.
- A name is 1 to 16 letters, in any case, and can't be "nobody". A line has at most 500 bytes of UTF-8,
  and no control characters. A client that isn't in a room is dropped after ten silent minutes.
- After a burst of 40 lines, a client is slowed to five a second. One who rejoins starts with no burst.
- An address may try to `host`, `join` or `rejoin` 500 times, and then five times a second.
- Once 16 KB is waiting for a player, further talk is skipped, but never the referee's news. A player
  with over 256 KB waiting loses their place at the next start.
- The server holds up to 1,000 rooms, and 20 from one address.
