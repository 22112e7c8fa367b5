import ./cast { Role, Side }
import ./game { Day, Phase }
import ./morning { Report }
import ./night { Power }

// Everyone has a role of their own, so that one player's secrets can't pass for another's.
fn distinct_roles() -> List<Role> {
  List.filled_by(names.size, who => Role {
    name: "{Power.all[who].name}er",
    side: if who == ann { :culprit } else { :honest },
    powers: [Power.all[who]],
  })
}

test "notes are the asker's own, and go to nobody else" {
  var scene = Scene(jumbled, distinct_roles())
  scene.take_step(:visit(bob, :guard, cat))
  scene.take_step(:visit(gus, :search, ann))
  scene.take_step(:run_out_of_time)

  (who, notes) = each(
    (ann, "(culprit, unlatch). You work alone.\n  Report 1: You slept soundly."),
    (
      bob,
      "(honest, guard). Find the culprits, and vote them home.\n  Report 1: You guarded the stall marked Cat. Nobody tried the latch.",
    ),
    (
      gus,
      "(honest, search). Find the culprits, and vote them home.\n  Report 1: You searched the stall marked Ann. It belongs to a culprit.",
    ),
  )

  expect scene.replies_to(:read_notes(who)) == everyone.map(other => {
    if other == who { "Your role: {distinct_roles()[who].name} {notes}\n" } else { "" }
  })
}

test "whoever comes back at night is offered their own powers" {
  var scene = Scene(jumbled, distinct_roles())
  who = each(ann, bob, cat, eve, fay, gus)
  scene.take_step(:cut_off(who))
  for other, reply in scene.replies_to(:come_back(who)) {
    offers = reply.lines().filter_map(line => line.cut_text(". Type ").1)
    expect offers.join("\n")
      == if other == who {
        "\"{Power.all[who].name} NAME\" or \"sleep\". A plan is final."
      } else {
        ""
      }
  }
}

// The server can't tell which of the lines that it sent have arrived, so suppose that none did.
test "whatever was lost on the way, whoever rejoins learns where the match stands" (
  steps: List<Step>,
  plays_to_the_end: Bool,
) {
  var scene = Scene(jumbled, mixed_roles)
  for step in steps { scene.take_step(step) }
  if plays_to_the_end { scene.play_to_the_end() }

  game = copy scene.room.latest_game()
  sent = copy scene.heard
  for who in scene.room.members.map(member => member.own_seat()) {
    heard = scene.replies_to(:come_back(who))[who]
    expect heard.contains("Your role: {mixed_roles[who].describe()}.")
    for number in 1..=game.rounds.size { expect heard.contains("Report {number}: ") }

    for line in sent[who].lines() {
      if line.starts_with("Report ") { expect heard.contains(line) }
    }

    for player in game.players {
      unmasking = "{player.name}'s role was {player.role.describe()}."
      expect heard.contains(unmasking) == not player.is_in
    }

    if game.phase is :over(_) {
      expect heard.contains("The match is over.") and heard.contains("\"story\"")
    } else {
      expect heard.contains(if game.phase is :night { "Night " } else { "Day " })
    }
  }
}

// In one match the culprits are Ann and Bob, and they scheme. In the other they are Cat and Dan,
// and nobody stirs. No pony gets out and nobody is sent home, so Gus shouldn't be able to tell
// which.
test "a bystander learns nothing of the roles, the plans or the findings" (steps: List<Step>) {
  var busy = Scene(everyone, all_powerful([ann, bob]))
  var quiet = Scene(everyone, all_powerful([cat, dan]))
  for step in steps {
    match step {
      :visit(who, errand, _) if who != gus and errand != :unlatch => busy.take_step(step)
      :swap(who, _, _) if who != gus => busy.take_step(step)
      :talk(_) | :look_around(_) | :run_out_of_time => {
        busy.take_step(step)
        quiet.take_step(step)
      }
      else => {}
    }

    if not busy.room.is_playing() { return }
    expect busy.heard[gus] == quiet.heard[gus]
  }
}

// In one match, those who are out do all that they can, short of quitting. In its twin they do
// nothing.
test "those who are in can't tell what those who are out are doing" (seed: Int) {
  var rng = random.new(seed), busy = Scene(jumbled, all_powerful([ann, dan]))
  busy.take_step(:visit(gus, :unlatch, rng.below(gus)))
  var quiet = copy busy
  while busy.room.is_playing() {
    expect busy.room.game == quiet.room.game and busy.room.alarm == quiet.room.alarm
    for who in everyone.filter(who => busy.is_in(who)) {
      expect busy.heard[who] == quiet.heard[who]
    }

    who = anyone(edit rng)
    step = any_step(who, edit rng)
    doer = if step is :kick(sender, _) { sender } else { who }
    if busy.is_in(doer) or step is :all_vote(_) | :run_out_of_time {
      quiet.take_step(step)
    } else if step is :quit(_) {
      continue
    }

    busy.take_step(step)
  }
}

// All that the rules let one player know of a match that is still on, besides what people say.
data Knowledge {
  phase: Phase,
  role: Role,
  powers: List<Power>,
  sides: List<Side>,
  unmasked: List<Player>,
  rounds: List<(List<Seat>, Report, Day?)>,
}

fn Scene.knowledge(self, who: Who) -> Knowledge? {
  game = try @room.running_game()
  role = game.players[who].role
  Knowledge {
    phase: game.phase,
    role,
    powers: game.powers_of(who),
    sides: if role.side == :culprit { game.sides() } else { [] },
    unmasked: game.players.filter(player => not player.is_in),
    rounds: game.rounds.map(round => {
      (round.night.opened_stalls(), morning.report_for(round.night, game.sides(), who), round.day)
    }),
  }
}

// Plays two matches side by side, in which two players have traded roles and some have other plans.
// For as long as the rules let a player know nothing that tells the two apart, they have to be sent
// the very same lines. Returns the phases in which that was checked after someone had gone out.
fn play_twin_matches(seed: Int, cast: [Role] = mixed_roles) -> Set<Phase> {
  var rng = random.new(seed), joining = everyone, roles = copy cast
  rng.shuffle(edit joining)
  rng.shuffle(edit roles)
  var traded = copy roles
  traded.swap(anyone(edit rng), anyone(edit rng))

  var real = Scene(joining, roles), twin = Scene(joining, traded)
  var in_the_dark = everyone, late_phases = Set<Phase>()
  while not in_the_dark.is_empty() {
    in_the_dark.retain(who => real.knowledge(who) is some(known) and twin.knowledge(who) == known)
    for who in in_the_dark {
      expect real.heard[who] == twin.heard[who]
      if real.knowledge(who) is some(known) and not known.unmasked.is_empty() {
        late_phases.add(known.phase)
      }
    }

    who = anyone(edit rng)
    match rng.below(12) {
      0 => {
        real.take_step(any_plan(who, roles[who].powers, edit rng))
        twin.take_step(any_plan(who, traded[who].powers, edit rng))
        in_the_dark.retain(other => other != who)
      }
      1 => {
        // Everyone tries it, so that the pony gets out whoever has the power.
        for thief in everyone {
          real.take_step(:visit(thief, :unlatch, who))
          twin.take_step(:visit(thief, :unlatch, who))
        }
      }
      else => {
        step = any_step(who, edit rng)
        real.take_step(step)
        twin.take_step(step)
      }
    }
  }

  late_phases
}

test "nobody is sent anything that depends on what they may not know" (seed: Int) {
  _ = play_twin_matches(seed)
}

test "with limits too, nobody is sent anything that depends on what they may not know" (seed: Int) {
  var rng = random.new(seed)
  _ = play_twin_matches(seed, with_any_limits(mixed_roles, edit rng))
}

test "twin matches often stay alike after someone has gone out" {
  phases = List.filled_by(100, seed => play_twin_matches(seed))
  expect phases.count(reached => reached.has(:night)) >= 20
  expect phases.count(reached => reached.has(:day)) >= 20
}
