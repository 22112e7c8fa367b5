# Reviews

## 2027-01-07, at c9352df

**No bug found.** All of this was tried on the built server, over real sockets:
- 1,500 random matches of 6 to 12 players, with composed roles, limits, quits, rejoins and tied votes, 24
  at a time. In 7,251 nights, every report, accepted or refused plan, offered power, player put out and
  verdict agreed with a separate model of the rules.
- Kicks on the real clock: half a second early, on time, twice, after a rejoin, across a dawn, of a player
  whose plan stands or who hasn't voted, by a new host, and each refusal.
- Deadlines, a deserted room just before and after ten minutes, a client that stops reading, half a line,
  a half-closed connection, a stranger, a wrong key, two connections with one key, and a restart.
- Capitals, CR LF, emoji, control characters, odd numbers, and lines of 500 bytes, 501 bytes and 3 MB.
- A match of 38 nights, in each of which the swaps are all one circle (its ending, with the story, is
  139 KB). With 1,000 full rooms, a night in every room took 0.7 s in all, and the server peaked at 350 MB.

### For the owner to decide
README.md or NOTES.md allows each of these, but each could hurt a player. All but the last were seen.

1. **Nobody can kick an absent player while the host is out.** Ann, the host, loses her pony, and Fay is
   cut off for 61 seconds. Ann's `kick Fay` is refused since she's out, and Bob's since he isn't the host.
   The ticket doesn't list the first refusal (this is the open question in NOTES.md). Ann still has a say,
   too: Bob's kick works if she hangs up, and she can stop it by rejoining first.
2. **A player who is out can signal to those who are in.** Each time Cat, who is out, types her `rejoin`
   line, everyone hears "Cat is back." So she can answer "rejoin twice if your search found a culprit".
3. **A player who is cut off as a match ends can lose the story.** If the host types `start`, or anyone
   with the code joins under that name, their `rejoin` gets "Sorry, that key doesn't fit." There is no wait.
4. **An unwanted player can't be kept out.** Gus is kicked between matches, and joins again at once. If he
   does so just before `start`, he's in the match, and can't be kicked while he stays connected.
5. **A quitter's vote counts, but `who` doesn't show it.** Dan types `vote Eve` and `quit`. Anyone who lost
   the line that announced his vote can't find it in `who`, or by rejoining, until the tally.
6. **A circle can rest on a swap that fails.** Ann types `swap Cat Dan`, Bob `swap Cat Eve`, Dan
   `distract Fay` and Fay `distract Cat`. Both swaps fail, yet Dan and Fay are tangled too. The story says
   that Fay could block Dan, but not that this was by way of Ann's swap.
7. **One player can crowd out the debate for another who is cut off.** Bob sends 34 full lines of `say` in
   one burst. When Fay rejoins she gets most of those, and a notice in place of all later talk and votes.
8. **A connection that dies silently delays a kick.** The 60 seconds only start once the server notices,
   which `stet doc net.Conn` puts at 100 to 200 seconds for an idle connection. This wasn't tried.
