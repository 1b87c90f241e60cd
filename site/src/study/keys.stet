// The study's keys: which they are, where they're heard, and what a tip calls them.
import browser
import widgets/shortcuts { Command, Listener }
import ./workbench { Tool }

pub type Shortcut = take_up(Tool) | count | undo

table key_for(shortcut: Shortcut) -> Str {
  :take_up(:fence)     => "1"
  :take_up(:companion) => "2"
  :take_up(:sheep)     => "3"
  :take_up(:clover)    => "4"
  :count               => "c"
  :undo                => "u"
}

pub fn tip_for(shortcut: Shortcut) -> Text { key_for(shortcut).upper_ascii() }

fn command(shortcut: Shortcut, label: Str) -> Command<Shortcut> {
  Command { id: shortcut, label, keys: key_for(shortcut) }
}

// These work wherever the focus is.
const page_commands = Tool.all.map(tool => command(:take_up(tool), tool.label))
  + [command(:count, "Count"), command(:undo, "Undo")]

// This works only on the board's side, since elsewhere it could be meant for the theory.
const bench_commands = [Command { id: Shortcut.undo, label: "Undo", keys: "mod+z" }]

// Hears the page's keys for as long as its view is drawn. The board's side hands it the others.
pub helper listen(on.take_up: Tool, on.count, on.undo) {
  var listener = Listener()

  // No element of the study has the header or the notices in it, so a handler would miss keys
  // there.
  task hear_on_page {
    document.on_keydown(pressed => {
      if document.query_selector("dialog[open]") is not none { return }
      if @listener.press(key_event(pressed), page_commands) is some(shortcut) {
        pressed.prevent_default()
        run(shortcut)
      }
    })
  }

  pub fn hear_on_bench(pressed: KeyEvent) {
    if @listener.press(pressed, bench_commands) is some(shortcut) { run(shortcut) }
  }

  fn run(shortcut: Shortcut) {
    match shortcut {
      :take_up(tool) => on.take_up(tool)
      :count => on.count()
      :undo => on.undo()
    }
  }
}

fn key_event(pressed: browser.KeyboardEvent) -> KeyEvent {
  KeyEvent {
    key: pressed.key,
    code: pressed.code,
    shift: pressed.shift_key,
    ctrl: pressed.ctrl_key,
    alt: pressed.alt_key,
    meta: pressed.meta_key,
    repeat: pressed.repeat,
    in_text_field: pressed.in_text_field,
  }
}
