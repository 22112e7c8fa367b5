// What `help` and `powers` print.

pub const commands = """
  To get in:
    host NAME              open a room
    join ROOM NAME         join your friends
    rejoin ROOM KEY        take your place again, after losing the connection
  At any time:
    say TEXT               talk to the room
    who                    list the players, their votes and the time left
    roles                  list the roles in the match
    powers                 explain the powers that roles are made of, and their limits
    story                  hear the last match explained again
    quit                   leave for good
  For the host, between matches:
    role NAME [COUNT] honest|culprit [POWER [LIMIT ...] ...]
                           compose a role, as in: role Vet 2 honest guard uses 2 roams watch
                           A LIMIT is from N (not before night N), uses N (at most N times),
                           rests (not two nights running) or roams (not on last night's names).
    drop NAME              remove a role
    clock NIGHT DAY        set how many seconds a night and a day may last
    kick NAME              remove a player from the room
    start                  deal the roles, and begin
  For the host, in a match:
    kick NAME              remove a player who has been cut off for 60 seconds, as if they had quit
                           A player who is already out can't be kicked.
  In a match:
    POWER NAME, or sleep   hand in your secret plan for the night, which is final
    vote NAME|nobody       vote, by day, for who is to be sent home
    notes                  see your role and your reports again
    whisper TEXT           talk to the other culprits, if you are one
  """

pub const powers = """
  Each night you sleep, or use one of your role's powers on a player's stall:
    unlatch NAME           let their pony out, which puts them out of the match
    guard NAME             turn away anyone who comes to unlatch it
    distract NAME          keep them talking, so that their own action fails
    swap NAME NAME         swap two signs, so that whoever makes for one stall finds the other
    follow NAME            learn where their footprints lead
    watch NAME             learn who else comes to their stall
    search NAME            learn whether they are honest or a culprit
  You can only name yourself to swap or to watch. An action is settled after all that could
  block or redirect it, and actions that depend on each other in a circle all fail.
  If every culprit who can unlatch goes out, another culprit inherits that power, with the
  limits of the first by name who was dealt it.
  The host may follow a power with limits, which everyone can see. You may then use it:
    from N                 on night N and later, where N is 2 to 9
    uses N                 at most N times in a match, where N is 1 to 9
    rests                  never on two nights running
    roams                  only on names that you didn't give it the night before
  For a swap that roams, both names must be new. A plan counts as a use once it's accepted,
  however it turns out.
  """
