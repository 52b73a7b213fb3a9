// The keyboard's shortcuts, which all work while sketching.
import widgets/shortcuts { Command }
import ./play
import ./rules/sketchbook { Move, Offer }
import ./rules/variations { offer_count }
import ./sketching

var listener = shortcuts.Listener()

fn picking_commands() -> List<Command<Move>> {
  picks = List.filled_by(offer_count, i => {
    Command { id: Move.pick(Offer(i)), label: "Pick face {i + 1}", keys: "{i + 1}" }
  })

  picks + [
    Command { id: Move.deal_again, label: "Show six more", keys: "s" },
    Command { id: Move.keep_mine, label: "Mine is closer", keys: "m" },
  ]
}

const go_back = Command { id: Move.go_back, label: "Go back", keys: "mod+z" }

pub fn all_commands() -> List<Command<Move>> { picking_commands() + [go_back] }

pub fn run_shortcut(key: KeyEvent) {
  // A key that's held down would otherwise race through the rounds.
  if play.stage != :sketching or key.repeat { return }

  commands: List<Command<Move>> = if sketching.tool == :pick { all_commands() } else { [go_back] }
  if @listener.press(key, commands) is some(move) { sketching.make(move) }
}
