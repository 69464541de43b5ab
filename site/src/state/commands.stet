// What the keys do. One table feeds the shortcuts, their help sheet and the command palette.
import widgets/shortcuts
import ./comments
import ./cursor
import ./screen

// A key that's held down only repeats if it just moves. Holding R mustn't count as reading.
pub table Command | keys: Str | repeats: Bool | label: Str {
  next_unread     | "u"       | true          | "Go to the next unread change"
  read_on         | "r"       | false         | "Mark as read, and go on"
  toggle_read     | "x"       | false         | "Mark as read or unread"
  question        | "q"       | false         | "Ask a question"
  nitpick         | "n"       | false         | "Write a nitpick"
  blocking        | "b"       | false         | "Write a blocking comment"
  other_end       | "m"       | false         | "Go to the other end of a moved block"
  down            | "j"       | true          | "Select the next line"
  up              | "k"       | true          | "Select the previous line"
  extend_down     | "shift+j" | true          | "Extend the selection down"
  extend_up       | "shift+k" | true          | "Extend the selection up"
  old_column      | "h"       | false         | "Select in the split view's old column, or both"
  new_column      | "l"       | false         | "Select in the split view's new column, or both"
  clear           | "escape"  | false         | "Select nothing"
  finish          | "f"       | false         | "Give a verdict and reply"
  palette         | "mod+k"   | false         | "Find a command"
  help            | "?"       | false         | "Show the shortcuts"
}

pub const all = Command.all.map(id => shortcuts.Command { id, label: id.label, keys: id.keys })

var listener = shortcuts.Listener()

pub fn press(event: KeyEvent) {
  if @listener.press(event, all) is some(command) and (command.repeats or not event.repeat) {
    run(command)
  }
}

pub fn run(command: Command) {
  match command {
    :next_unread => cursor.go_to_unread()
    :read_on => cursor.read_and_go_on()
    :toggle_read => cursor.toggle_read()
    :question => comments.begin(:question)
    :nitpick => comments.begin(:nitpick)
    :blocking => comments.begin(:blocking)
    :other_end => cursor.go_to_other_end()
    :down => cursor.step(:down)
    :up => cursor.step(:up)
    :extend_down => cursor.extend(:down)
    :extend_up => cursor.extend(:up)
    :old_column => cursor.toggle_column(:old)
    :new_column => cursor.toggle_column(:new)
    :clear => cursor.clear()
    :finish => screen.open(:finish)
    :palette => screen.open(:palette)
    :help => screen.open(:help)
  }
}
