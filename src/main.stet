// stables --listen HOST:PORT
//
// Serves Night at the Stables, a hidden-role game, to line-by-line clients such as nc.

import cli
import net
import tasks
import server/listener
import ./game
import ./morning
import ./narrator
import ./room
import ./secrecy
import ./state { Shared }
import ./story
import ./talk

// A role, a prompt, a report or notes is only put into words for the member whom it's about.
claim never uses narrator.secret_role except [room.Member.tell_role, room.Member.tell_notes]
claim never uses narrator.prompt except [room.Member.prompt]
claim never uses narrator.notes except [room.Member.tell_notes]
claim never uses narrator.morning_report except [room.Member.report, room.Member.tell_notes]
claim never uses morning.report_for except [narrator.morning_report, story.tell]

// What a player has used is only worked out for that player, until the story.
claim never uses game.Game.past_plans except [
  game.Game.hand_in,
  narrator.prompt,
  narrator.notes,
  story.tell,
]

// No night ends without its reports, and no report is sent at any other time, except in notes.
claim never uses game.Game.end_night except [room.Room.end_night]
claim never uses room.Member.report except [room.Room.end_night]

// Nor does a match end without its story.
claim never uses game.Game.end_day except [room.Room.advance]
claim never uses room.Room.end_night except [room.Room.advance]

// A night or a day only ends once everyone has chosen, or by the clock.
claim never uses room.Room.advance except [room.Room.advance_if_ready, room.Room.tick]

// A player only counts as having quit when they leave the room.
claim never uses game.Game.quit except [room.Room.remove]

data Options is cli.Cli {
  listen: net.Address,  // where players connect
}

// The exit code is 2 for a bad option, and 1 for any other failure.
fn main() {
  Options { listen: address } = cli.read<Options>("stables")
  with Shared = state.new() {
    has_listened = listener.serve(
      address.host,
      address.port,
      talk.options,
      port => Console.line("listening on {address.line_with_port(port)}"),
      connection => talk.handle_connection(edit connection),
      talk.send_goodbye,
      background: state.keep_time,
    )
    if not has_listened { tasks.quit(1) }
  }
}
