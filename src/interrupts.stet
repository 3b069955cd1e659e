// Handles the signals that this program is sent. It puts off a request to stop, so that the program
// can first report what it has done, and ignores Ctrl-Z where a pause would be unsafe.
import sockets
import tasks

// How long the program may go on after an interrupt, so that a stuck reader can't keep it alive.
const grace = 5s

// While this lives, INT, TERM and HUP are only noted. Once it's dropped, the program will end by
// the one that came. `level` is none if they couldn't be caught, and so still end it at once.
pub unique type Interrupts { level: Int? } cleanup release(level)

// A signal that the program was started to ignore is still ignored.
//
// `sockets.until_signal` won't do for this. It cancels the work only some time after the signal,
// and several more entries could be started meanwhile.
pub fn put_off() -> Interrupts {
  match Signals.catch([:int, :term, :hup], false, grace.ms()) {
    :held(level, _) => Interrupts { level }
    :failed(_) => Interrupts { level: none }
  }
}

fn release(held: Int?) {
  level = held else return
  if Signals.release(level, false) is some(signal) { Signals.exit_with_signal(signal) }
}

// Once this is true, it stays true.
pub fn Interrupts.has_come(self) -> Bool {
  claim result == (Signals.received returned :ok(_))

  @level is some(level) and Signals.received(level, 0) is :ok(_)
}

// Does the work, and cancels it if an interrupt comes first.
pub fn Interrupts.may_cancel<R: Any, E>(self, work: fn() -> R fails E) -> R fails E {
  tasks.cancel_when(work, () => @wait())
}

// Returns when an interrupt has come, or the task is canceled.
fn Interrupts.wait(self) {
  if @level is some(level) {
    _ = Signals.received(level, forever.ms())
  } else {
    _ = tasks.sleep(forever)
  }
}

// A pause between an entry's check and its signal would let the process change unnoticed.
pub fn ignoring_ctrl_z<R: Owned, E>(work: fn() -> R fails E) -> R fails E {
  sockets.receive_signals([:tstp], _ => work())
}
