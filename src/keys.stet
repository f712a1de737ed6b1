// What the bytes from the keyboard mean.
import extra/tui { Event, InputParser, Key }
import ./game { Action }

// As in term_ui. A longer paste is read as several, and the game ignores them all.
const max_paste_bytes = 16 << 20

table action_for(key: Key) -> Action? {
  :left or :char('h')                    => :left
  :right or :char('l')                   => :right
  :up or :char('k')                      => :up
  :down or :char('j')                    => :down
  :char(' ')                             => :pin
  :char('r') or :char('R')               => :reset
  :char('f') or :char('F')               => :skip
  :enter                                 => :proceed
  :char('p') or :char('P') or :char('?') => :pause
  else                                   => none
}

// The keys that act on the program, and not on the game.
pub type Control = quit | interrupt | suspend | redraw

pub fn control_for(event: Event) -> Control? {
  match event {
    :key(:char('q') | :char('Q'), :plain) => :quit
    :key(:char('c'), :ctrl) => :interrupt
    :key(:char('z'), :ctrl) => :suspend
    :key(:char('l'), :ctrl) => :redraw
    else => none
  }
}

// `controls` has the control keys, as the bytes that term_ui reads. It gets no other keys, since it
// works out a whole frame for each.
pub data Typed { actions: List<Action> = [], controls: List<u8> = [], suspends: Bool = false }

pub type Keyboard { parser: InputParser, has_quit: Bool = false }

pub fn Keyboard.new() -> Keyboard {
  Keyboard { parser: InputParser.new(max_pending_bytes: max_paste_bytes) }
}

pub fn Keyboard.push(edit self, bytes: [u8]) -> Typed {
  @parser.push(bytes)
  @take_keys()
}

// How long to wait for the rest of a key, such as an arrow, before calling `flush`.
pub fn Keyboard.timeout(self) -> Duration { @parser.next_timeout() else forever }

pub fn Keyboard.flush(edit self) -> Typed {
  @parser.flush()
  @take_keys()
}

fn Keyboard.take_keys(edit self) -> Typed {
  var typed = Typed {}
  while @parser.next_without_alt() is some(event) {
    if typed.suspends { continue }  // What's typed behind Ctrl-Z is meant for the shell.
    if control_for(event) is some(control) {
      bytes = @parser.last_bytes()
      match control {
        :quit | :interrupt => @has_quit = true
        :suspend => typed.suspends = true
        :redraw => if typed.controls.contains(bytes) { continue }  // One will do.
      }

      typed.controls.extend(bytes)
    } else if not @has_quit and event is :key(key, :plain) and action_for(key) is some(action) {
      typed.actions.push(action)
    }
  }

  typed
}
