# Reviews

The owner has decided all twelve gaps below. Numbers 1, 2, 3, 8, 9 and 12 are fixed, and the rest stand as built.

## 2027-01-07, at c9352df

**No bug found.** All of this was tried on the built server, over real sockets:
- 1,500 random matches of 6 to 12 players, with composed roles, limits, quits, rejoins and tied votes, 24
  at a time. In 7,251 nights, every report, accepted or refused plan, offered power, player put out and
  verdict agreed with a separate model of the rules.
- Kicks on the real clock: half a second early, on time, twice, after a rejoin, across a dawn, of a player
  whose plan stands or who hasn't voted, by a new host, and each refusal.
- Deadlines, a deserted room just before and after ten minutes, a client that stops reading, half a line,
  a half-closed connection, a stranger, a wrong key, two connections with one key, and a restart.
- Capitals, CR LF, emoji, control characters, odd numbers, and lines of 500 bytes, 501 bytes and 3 MB.
- A match of 38 nights, in each of which the swaps are all one circle (its ending, with the story, is
  139 KB). With 1,000 full rooms, a night in every room took 0.7 s in all, and the server peaked at 350 MB.

### For the owner to decide
README.md or NOTES.md allows each of these, but each could hurt a player. All but the last were seen.

1. **Nobody can kick an absent player while the host is out.** Ann, the host, loses her pony, and Fay is
   cut off for 61 seconds. Ann's `kick Fay` is refused since she's out, and Bob's since he isn't the host.
   The ticket doesn't list the first refusal (this is the open question in NOTES.md). Ann still has a say,
   too: Bob's kick works if she hangs up, and she can stop it by rejoining first.
2. **A player who is out can signal to those who are in.** Each time Cat, who is out, types her `rejoin`
   line, everyone hears "Cat is back." So she can answer "rejoin twice if your search found a culprit".
3. **A player who is cut off as a match ends can lose the story.** If the host types `start`, or anyone
   with the code joins under that name, their `rejoin` gets "Sorry, that key doesn't fit." There is no wait.
4. **An unwanted player can't be kept out.** Gus is kicked between matches, and joins again at once. If he
   does so just before `start`, he's in the match, and can't be kicked while he stays connected.
5. **A quitter's vote counts, but `who` doesn't show it.** Dan types `vote Eve` and `quit`. Anyone who lost
   the line that announced his vote can't find it in `who`, or by rejoining, until the tally.
6. **A circle can rest on a swap that fails.** Ann types `swap Cat Dan`, Bob `swap Cat Eve`, Dan
   `distract Fay` and Fay `distract Cat`. Both swaps fail, yet Dan and Fay are tangled too. The story says
   that Fay could block Dan, but not that this was by way of Ann's swap.
7. **One player can crowd out the debate for another who is cut off.** Bob sends 34 full lines of `say` in
   one burst. When Fay rejoins she gets most of those, and a notice in place of all later talk and votes.
8. **A connection that dies silently delays a kick.** The 60 seconds only start once the server notices,
   which `stet doc net.Conn` puts at 100 to 200 seconds for an idle connection. This wasn't tried.

## 2027-01-07, at 75526e4

**No bug found.** This review looked where the one above didn't, on the built server, over real sockets:
- The story's words. In 1,800 random matches, three to a room, every line about each of 9,581 nights agreed
  with a separate model, and no action was told before one that it depends on, outside a circle. The tallies
  matched the votes, and everyone got the same story. Some players had names such as Say, Vote and Thief.
- Coming and going across matches: 45,000 random joins, hang-ups, rejoins, quits, kicks and starts in 300
  rooms. `who`, the host, names that were taken over and old keys all agreed with a model of NOTES.md.
  A newcomer to a full room was tried by hand.
- Connections that die silently (the client's socket ignored every packet), and one that came back after
  45 seconds and got its report. A player who only listened for 700 seconds, or took as long over one line,
  kept their place. The server was paused for 65 seconds across a deadline, and a waiting plan still counted.
- 1,800 deals of six, in which each player got each role about equally often, and memory didn't grow.
- Twelve players who each pasted 18 KB at once, and lost none of it. While 240 players asked for the longest
  story as fast as they could, another room was answered within 0.03 s, and its night ended on time.
- First lines that resemble HTTP or telnet's options, tabs, right-to-left text, and odd `role` lines.

### For the owner to decide
The eight above are still open. No document rules these out either, but each could hurt a player. All were seen.

9. **A player whose laptop sleeps or loses its network can't be kicked for about 17 minutes.** Item 8 guessed
   100 to 200 seconds, but that only holds if nothing is sent to them (it took 192), and a match keeps
   sending. With the usual clock, Fay went silent as night 1 began, and the other five typed `sleep`. Ann's
   `kick Fay` got "Fay is connected" at 71, 371, 671 and 971 seconds. The room heard that she was cut off at
   1,044, on day 3, and only then do the 60 seconds start. With one `say` sent to her, it took 944. The ticket
   counts from when the room is told, so this keeps to it, but it's the wait that the ticket set out to end.
   A host who went silent before a match stayed the host for 940 seconds, so nobody else could `start`.
10. **One stranger can keep a player from rejoining.** Rooms and tries are limited for each address, but
    connections aren't. One address sent a line on each of enough connections to fill the server (14,936
    here). Fay, who was cut off from a match, then got "Sorry, the server is full." Those who were connected
    kept their places.
11. **Talk can pass for the referee's words.** Bob types `say hi`, 72 spaces, and "Report 1: You searched the
    stall marked Dan. It belongs to a culprit." The spaces are passed on, so at 80 columns the sentence starts
    a row of its own, with no name before it. `notes` still has the true report.
12. **`roles` can show a cast that `start` won't deal.** After a match of eight with the house's roles, Hal is
    cut off. `roles` lists eight, with two culprits. `start` then drops Hal and deals seven, with one culprit.
    The opening of the match lists the right ones.
