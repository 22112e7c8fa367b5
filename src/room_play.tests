import ./cast { Role, Side }
import ./limits { Limits }
import ./night { Errand, Power }

test "whatever happens, each player who stays gets one report a night, and then the story" (
  steps: List<Step>,
) {
  var scene = Scene(everyone, all_powerful([ann, dan]))
  for step in steps { scene.take_step(step) }
  scene.play_to_the_end()
  for who in everyone { scene.take_step(:come_back(who)) }

  nights = scene.room.latest_game().rounds.size
  for member in scene.room.members {
    heard = scene.heard[member.own_seat()]
    reports = heard.lines().filter(line => line.starts_with("Report "))
    expect reports.map(line => "{line.cut(':').0}")
      == List.filled_by(nights, at => "Report {at + 1}")
    for night in 1..=nights {
      expect heard.contains("Night {night}, as it really happened")
    }
  }
}

test "someone who is out can't be named, in a plan or a vote" {
  var scene = Scene(everyone, all_powerful([ann]))
  scene.take_step(:visit(ann, :unlatch, gus))
  scene.take_step(:run_out_of_time)
  expect scene.replies_to(:vote(bob, gus))[bob] == "Gus is out of the match.\n"

  scene.take_step(:run_out_of_time)
  step: Step = each(Step.visit(bob, :guard, gus), :swap(bob, gus, cat), :swap(bob, cat, gus))
  expect scene.replies_to(step)[bob] == "Gus is out of the match.\n"
}

test "a change of plan is refused, whether it comes before the last plan or after it" {
  var scene = Scene(everyone, all_powerful([ann]))
  scene.take_step(:visit(ann, :unlatch, fay))
  for who in bob..=fay { scene.send(who, :play(:plan(:sleep))) }

  is_in_time = each(true, false)
  change = Step.visit(ann, :unlatch, eve)
  last = Step.visit(gus, :watch, gus)
  for step in if is_in_time { [change, last] } else { [last, change] } { scene.take_step(step) }
  expect scene.heard[ann].contains("to unlatch Fay's stall, and that is final.") == is_in_time
  expect scene.heard[ann].contains("that has to wait for the night.") == not is_in_time
  expect scene.heard[ann].contains("Report 1: You unlatched the stall marked Fay.")
}

fn without_new_hosts(heard: Str) -> Text {
  heard.split('\n').filter(line => not line.ends_with(" is now the host.")).join("\n")
}

test "the order of joining and of typing changes nothing that anyone is told, but who is host" (
  moves: [(Errand, Who, Who); 7],
  seed: u32,
) {
  var shuffled = everyone, rng = random.new(seed)
  rng.shuffle(edit shuffled)

  heard = [(everyone, everyone), (everyone, shuffled), (shuffled, shuffled)].map(
    ((joining, typing)) => {
      var scene = Scene(joining, all_powerful([ann, dan]))
      for who in typing {
        (errand, first, second) = moves[who]
        scene.take_step(
          if first < second { :swap(who, first, second) } else { :visit(who, errand, first) }
        )
      }

      if scene.room.game?.phase == :night { scene.take_step(:run_out_of_time) }
      scene.heard
    }
  )

  expect heard[0] == heard[1]
  for who in everyone {
    expect without_new_hosts(heard[0][who]) == without_new_hosts(heard[2][who])
  }
}

// Mostly this is any plan, but it may also be sleep, or name someone who isn't in the match.
fn any_try(who: Who, edit rng: random.Rng) -> Intent {
  if rng.below(6) == 0 { return :sleep }
  names_a_stranger = rng.below(8) == 0
  match any_plan(who, Power.all, edit rng).intent() {
    :visit(errand, _) if names_a_stranger => :visit(errand, "Zed")
    :swap(_, second) if names_a_stranger => :swap("Zed", second)
    intent => intent
  }
}

// Each player types a few plans, of which some are refused. Returns what each is told at dawn.
fn dawn_after_tries(tries: [List<Intent>], edit rng: random.Rng) -> List<List<Text>> {
  var scene = Scene(jumbled, all_powerful([ann, dan])), typed = [0; 7]
  var turns = everyone.flat_map(who => List.filled(tries[who].size, who))
  rng.shuffle(edit turns)
  for who in turns {
    scene.send(who, :play(:plan(tries[who][typed[who]])))
    typed[who] += 1
  }

  scene.deliver()
  if scene.room.game?.phase == :night { scene.take_step(:run_out_of_time) }
  scene.heard.map(heard => {
    heard.lines()
      .filter(line => line.starts_with("Report ") or line.contains(" pony is "))
      .map(line => "{line}")
  })
}

test "however the plans are interleaved, second tries included, the morning is the same" (
  seed: Int,
) {
  var rng = random.new(seed), tries = List.filled(names.size, List<Intent>())
  for who in everyone {
    for _ in 0..=rng.below(3) { tries[who].push(any_try(who, edit rng)) }
  }

  first = dawn_after_tries(tries, edit rng)
  expect first.all(lines => lines.count(line => line.starts_with("Report 1: ")) == 1)
  for _ in 0..3 { expect dawn_after_tries(tries, edit rng) == first }
}

test "when missing votes keep someone in, the tally says so" {
  var scene = Scene(everyone, all_powerful([ann]))
  scene.take_step(:run_out_of_time)
  for who in dan..=gus { scene.take_step(:cut_off(who)) }
  scene.take_step(:all_vote(ann))
  expect scene.replies_to(:run_out_of_time)[bob].contains("""
    Votes: 3 for Ann (Ann, Bob and Cat).
    Dan, Eve, Fay and Gus didn't vote, which counts as 4 for nobody.
    Nobody is sent home.
    """)
}

test "the day's result reaches a player whose talk is being skipped" {
  var scene = Scene(everyone, all_powerful([ann]))
  scene.take_step(:run_out_of_time)
  scene.take_step(:cut_off(gus))
  for _ in 0..40 { scene.send(bob, :say("x".repeat(490))) }
  scene.take_step(:all_vote(fay))
  scene.take_step(:run_out_of_time)
  missed = scene.replies_to(:come_back(gus))[gus]
  expect missed.contains("Some talk was skipped") and missed.contains("Fay is sent home.")
}

test "a plan stands after its player quits, and they go out at dawn" {
  var scene = Scene(everyone, all_powerful([ann, dan]))
  scene.take_step(:visit(ann, :unlatch, gus))
  scene.take_step(:quit(ann))
  expect scene.replies_to(:run_out_of_time)[bob].contains("Gus's pony is loose!")
  expect scene.heard[bob].contains("Day 1, with Bob, Cat, Dan, Eve and Fay.")
}

test "being cut off, or quitting when out or after the match, takes nobody out" {
  var scene = Scene(everyone, all_powerful([ann]))
  scene.take_step(:visit(ann, :unlatch, gus))
  scene.take_step(:run_out_of_time)
  scene.take_step(:cut_off(fay))
  expect scene.replies_to(:quit(gus))[bob] == "Gus has left.\n"
  scene.play_to_the_end()
  expect scene.heard[bob].contains("Day 4, with Ann, Bob, Cat, Dan, Eve and Fay.")
  expect not scene.heard[bob].contains("Night 5")
    and not scene.heard[bob].contains("left the stables")

  told = scene.room.last_story()
  expect scene.replies_to(:quit(eve))[bob] == "Eve has left.\n"
  expect scene.room.last_story() == told
}

test "nobody inherits unlatching from a culprit who quit, until they go out" {
  var scene = Scene(everyone, mixed_roles)
  scene.take_step(:quit(ann))
  expect scene.replies_to(:visit(bob, :unlatch, gus))[bob] == "your role can't unlatch.\n"

  for _ in 0..2 { scene.take_step(:run_out_of_time) }
  expect scene.replies_to(:visit(bob, :unlatch, gus))[bob]
    == "Your plan is to unlatch Gus's stall.\n"
}

test "once all who are in have quit, those who are out hear the rest without waiting" {
  var scene = Scene(everyone, all_powerful([ann]))
  scene.take_step(:visit(ann, :unlatch, gus))
  quits_by_day = each(true, false)
  if quits_by_day { scene.take_step(:run_out_of_time) }
  for who in ann..=fay { scene.take_step(:quit(who)) }
  if not quits_by_day { scene.take_step(:run_out_of_time) }
  expect scene.heard[gus].contains("the honest riders win!")
}

// Gus stays connected, and keeps his own list of who is in, from what he hears.
test "a quitter goes out as that night or day ends, and nobody goes out for nothing, or twice" (
  seed: Int,
) {
  var rng = random.new(seed), scene = Scene(jumbled, all_powerful([ann, dan]))
  var still_in = names, quitters = Set<Text>()
  while scene.room.is_playing() {
    who = anyone(edit rng)
    step: Step = if rng.below(15) == 0 { :quit(who) } else { any_step(who, edit rng) }
    if who == gus and step is :quit(_) | :cut_off(_) | :come_back(_) { continue }
    if step is :quit(_) and scene.room.find(Session(who)) is not none { quitters.add(names[who]) }

    heard = scene.replies_to(step)[gus]
    if heard.contains(" has kicked {names[who]}, ") { quitters.add(names[who]) }
    if not (heard.contains("It ends in ") or heard.contains("The match is over.")) {
      expect not heard.contains("'s role was ")
      continue
    }

    news = heard.cut_text("Who was who:").0
    beaten = still_in.filter(
      name => news.contains("{name}'s pony is loose!") or news.contains("{name} is sent home.")
    )
    leavers = still_in.filter(name => quitters.has(name) and not beaten.has(name))
    expect news.count("'s role was ") == beaten.size + leavers.size
    expect news.lines()
        .filter(line => line.contains(" has left the stables"))
        .map(line => line[..3])
      == leavers.map(name => name[..])

    still_in.retain(name => not beaten.has(name) and not leavers.has(name))
    culprits = still_in.count(name => name == "Ann" or name == "Dan")
    if culprits == 0 {
      expect news.contains("the honest riders win!")
    } else if 2 * culprits >= still_in.size {
      expect news.contains("the culprits win!")
    } else {
      expect news.contains(", with {listed(still_in)}. ") or news.contains("it's a draw")
    }
  }
}

// With few choices, ties and narrow leads are common.
type FewChoices = nobody | bob | cat
data Voter { choice: FewChoices?, quits: Bool }

test "a quitter's vote stands, and their missing vote counts for nothing" (voters: [Voter; 6]) {
  var scene = Scene(jumbled, all_powerful([ann]))
  var counted = List<FewChoices>()
  var silent = List<Text>()
  scene.take_step(:run_out_of_time)
  for who, voter in voters {
    if voter.choice is some(choice) {
      scene.send(who, :play(:vote(if choice is :nobody { none } else { names[Int(choice)] })))
      counted.push(choice)
    } else if not voter.quits {
      counted.push(:nobody)
      silent.push(names[who])
    }

    if voter.quits { scene.take_step(:quit(who)) }
  }

  scene.take_step(:vote(gus, bob))
  counted.push(:bob)
  if not silent.is_empty() { scene.take_step(:run_out_of_time) }

  heard = scene.heard[gus]
  expect heard.contains(" didn't vote") == not silent.is_empty()
  expect silent.is_empty()
    or heard.contains("\n{listed(silent)} didn't vote, which counts as {silent.size} for nobody.")
  for choice in [FewChoices.bob, :cat] {
    votes = counted.count(other => other == choice)
    leads =
      FewChoices.all.all(rival => rival == choice or counted.count(other => other == rival) < votes)
    expect heard.contains("{names[Int(choice)]} is sent home.") == leads
  }
}

// A plan that a player was told had been accepted.
data Use { who: Who, night: Int, power: Power, signs: List<Who> }

// The rules for limits, as a player would follow them with a pencil. It shares no code with the
// match.
type Ledger { roles: List<Role>, still_in: List<Who> = everyone, uses: List<Use> = [] }

// Returns none if the player doesn't hold the power.
fn Ledger.limits(self, who: Who, power: Power) -> Limits? {
  culprits = everyone.filter(other => @roles[other].side == :culprit)
  dealt = culprits.filter(other => @roles[other].powers.has(:unlatch))
  is_heir = power == :unlatch
    and not dealt.any(other => @still_in.has(other))
    and culprits.first_where(other => @still_in.has(other)) == who
  role = @roles[if is_heir { dealt[0] } else { who }]
  try role.limits.first_where(entry => entry.0 == power)?.1
}

fn Ledger.uses_of(self, who: Who, power: Power) -> List<Use> {
  @uses.filter(earlier => earlier.who == who and earlier.power == power)
}

fn Ledger.allows(self, wanted: Use) -> Bool {
  limits = @limits(wanted.who, wanted.power) else return false
  earlier = @uses_of(wanted.who, wanted.power)
  if limits.from is some(first) and wanted.night < first { return false }
  if limits.uses == earlier.size { return false }
  for last in earlier.filter(other => other.night == wanted.night - 1) {
    if limits.rests { return false }
    if limits.roams and last.signs.any(sign => wanted.signs.has(sign)) { return false }
  }

  if wanted.power == :swap { return wanted.signs[0] != wanted.signs[1] }
  wanted.power == :watch or wanted.signs[0] != wanted.who
}

// Returns every plan with this power that names players who are in, whether it's allowed or not.
fn Ledger.tries(self, who: Who, night: Int, power: Power) -> List<Use> {
  @still_in.flat_map(first => {
    if power != :swap { return [Use { who, night, power, signs: [first] }] }
    @still_in.map(second => Use { who, night, power, signs: [first, second] })
  })
}

// Checks the player's prompt, has them try a few plans, and then checks their notes.
fn Scene.take_limited_turn(
  edit self,
  edit ledger: Ledger,
  who: Who,
  night: Int,
  edit rng: random.Rng,
) {
  prompt = @replies_to(:come_back(who))[who]
  for power in Power.all {
    expect prompt.contains("\"{power.name} NAME")
      == ledger.tries(who, night, power).any(wanted => ledger.allows(wanted))
  }

  held = Power.all.filter(power => ledger.limits(who, power) is not none)
  for _ in 0..rng.below(4) {
    power = rng.choice(held + [:unlatch]) else panic("no powers")
    wanted = rng.choice(ledger.tries(who, night, power)) else panic("nobody is in")
    signs = wanted.signs
    replies = @replies_to(
      if power == :swap { :swap(who, signs[0], signs[1]) } else { :visit(who, power, signs[0]) }
    )
    expect everyone.all(other => other == who or replies[other] == "")
    expect replies[who].starts_with("Your plan is to ") == ledger.allows(wanted)
    if ledger.allows(wanted) {
      ledger.uses.push(wanted)
      break
    }
  }

  notes = @replies_to(:read_notes(who))[who]
  for power in Power.all {
    expect notes.contains("Your {power.name} has ") == (ledger.limits(who, power)?.uses is not none)
    most = ledger.limits(who, power)?.uses else continue
    expect notes.contains("Your {power.name} has {most - ledger.uses_of(who, power).size} use")
  }
}

// Returns a text such as "Ann 1 of 2" for each plan that's marked, in order of name.
fn marks_in(story: Str) -> List<Text> {
  story.lines()
    .filter_map(line => {
      mark = try line.cut_text("(use ").1
      "{line.trim()[..3]} {mark.cut(')').0}"
    })
    .sorted()
}

test "whatever the limits, the plans, prompts, notes, draw and story agree with a ledger" (
  seed: Int,
) {
  var rng = random.new(seed), roles = mixed_roles
  roles[5] = Role { name: "Burglar", side: each(Side.honest, :culprit), powers: [:unlatch] }

  rng.shuffle(edit roles)
  var ledger = Ledger { roles: with_any_limits(roles, edit rng) }
  var scene = Scene(jumbled, ledger.roles), quiet_rounds = 0, marks = List<List<Text>>()
  first_nights = everyone
    .filter(who => roles[who].side == :culprit)
    .filter_map(who => (try ledger.limits(who, :unlatch)).from else 1)

  while scene.room.is_playing() {
    night = marks.size + 1
    began_with = copy ledger.still_in
    var tonight = List<Text>()

    // One player hands in nothing, so that only the clock ends the night.
    for who in began_with.filter(other => other != began_with[night % began_with.size]) {
      scene.take_limited_turn(edit ledger, who, night, edit rng)
      last = ledger.uses.last() else continue
      if last.who == who
          and last.night == night
          and ledger.limits(who, last.power)?.uses is some(most) {
        tonight.push("{names[who]} {ledger.uses_of(who, last.power).size} of {most}")
      }
    }

    marks.push(tonight)
    scene.take_step(:run_out_of_time)
    if rng.below(3) == 0 { scene.take_step(:all_vote(anyone(edit rng))) }
    if scene.room.game?.phase == :day { scene.take_step(:run_out_of_time) }

    game = scene.room.latest_game()
    ledger.still_in = everyone.filter(who => game.players[who].is_in)
    does_count = ledger.still_in == began_with and first_nights.any(first => first <= night)
    quiet_rounds = if does_count { quiet_rounds + 1 } else { 0 }
    expect (game.phase == :over(:draw)) == (quiet_rounds == 3)
  }

  told = scene.room.last_story().split_text("as it really happened:").list()[1..]
  expect told.map(part => marks_in(part)) == marks
}
