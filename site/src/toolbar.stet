// The commands. One list feeds their buttons, their keys and the help.
import icons { Icon }
import widgets/shortcuts { Command }
import ./choice
import ./dialogs
import ./session

pub type Order = undo | hint | snap | rules | new_match

pub const commands: List<Command<Order>> = [
  Command { id: :undo, label: "Undo", keys: "u" },
  Command { id: :hint, label: "Hint", keys: "h" },
  Command { id: :snap, label: "Ready a snap, or put it away", keys: "c" },
  Command { id: :rules, label: "How to play", keys: "?" },
  Command { id: :new_match, label: "New match", keys: "n" },
]

var listener = shortcuts.Listener()

// A key that's held down counts once, or Undo would run back through the whole match.
pub fn press(event: KeyEvent) {
  if event.repeat { return }
  if @listener.press(event, commands) is some(order) and is_available(order) { carry_out(order) }
}

fn is_available(order: Order) -> Bool {
  match order {
    :undo => session.can_undo
    :hint => session.awaits_person
    :snap => choice.can_snap
    else => true
  }
}

fn carry_out(order: Order) {
  match order {
    :undo => session.undo()
    :hint => choice.ask_for_hint()
    :snap => choice.toggle_snap()
    :rules => dialogs.open(:rules)
    :new_match => dialogs.open(:new_match)
  }
}

pub view Toolbar() {
  <div class="toolbar">
    for command in commands key command.label {
      // The snap's button is with the supplies.
      if command.id == :snap { continue }
      <button
        class="ghost"
        aria-label={command.label}
        disabled={not is_available(command.id)}
        on.click={carry_out(command.id)}
      >
        match command.id {
          :undo => <Icon name={icons.undo_2}/>
          :hint => <Icon name={icons.lightbulb}/>
          :snap => {}
          :rules => <Icon name={icons.book_open}/>
          :new_match => <Icon name={icons.map}/>
        }
        <span>{command.label}</span>
      </button>
    }
  </div>
}
