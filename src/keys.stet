// What the bytes from the keyboard mean.
import extra/tui { InputParser, Key }
import ./game { Action }

// As in term_ui. A longer paste is read as several, and the game ignores them all.
const max_paste_bytes = 16 << 20

table action_for(key: Key) -> Action? {
  :left or :char('h')                    => :left
  :right or :char('l')                   => :right
  :up or :char('k')                      => :up
  :down or :char('j')                    => :down
  :char(' ')                             => :pin
  :char('r') or :char('R')               => :reset
  :char('f') or :char('F')               => :skip
  :enter                                 => :proceed
  :char('p') or :char('P') or :char('?') => :pause
  else                                   => none
}

// `controls` has the bytes of the keys that quit, suspend or redraw. term_ui gets no others, since
// it works out a whole frame for each.
pub data Typed { actions: List<Action> = [], controls: List<u8> = [], suspends: Bool = false }

pub type Keyboard { parser: InputParser, has_quit: Bool = false }

pub fn Keyboard.new() -> Keyboard {
  Keyboard { parser: InputParser.new(max_pending_bytes: max_paste_bytes) }
}

pub fn Keyboard.push(edit self, bytes: [u8]) -> Typed {
  @parser.push(bytes)
  @take_keys()
}

// How long to wait for the rest of a key, such as an arrow, before calling `flush`.
pub fn Keyboard.timeout(self) -> Duration { @parser.next_timeout() else forever }

pub fn Keyboard.flush(edit self) -> Typed {
  @parser.flush()
  @take_keys()
}

fn Keyboard.take_keys(edit self) -> Typed {
  var typed = Typed {}
  while @parser.next_without_alt() is some(event) {
    if typed.suspends { continue }  // What's typed behind Ctrl-Z is meant for the shell.
    bytes = @parser.last_bytes()
    match event {
      :key(:char('q') | :char('Q'), :plain) | :key(:char('c'), :ctrl) => {
        @has_quit = true
        typed.controls.extend(bytes)
      }
      :key(:char('z'), :ctrl) => {
        typed.suspends = true
        typed.controls.extend(bytes)
      }
      :key(:char('l'), :ctrl) if not typed.controls.contains(bytes) => typed.controls.extend(bytes)
      :key(key, :plain) if not @has_quit and action_for(key) is some(action) =>
        typed.actions.push(action)
      else => {}
    }
  }

  typed
}
