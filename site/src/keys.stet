// The keyboard's shortcuts.
import widgets/shortcuts { Command }
import ./replay

pub type Shortcut = release | play_or_pause | step_back | step_forward | skip_to_end

pub const commands = [
  Command { id: Shortcut.release, label: "Release the cheetah", keys: "r" },
  Command { id: Shortcut.play_or_pause, label: "Play or pause", keys: "p" },
  Command { id: Shortcut.step_back, label: "Step back", keys: "," },
  Command { id: Shortcut.step_forward, label: "Step forward", keys: "." },
  Command { id: Shortcut.skip_to_end, label: "Skip to the end", keys: "e" },
]

var listener = shortcuts.Listener()

pub fn press(event: KeyEvent) {
  shortcut = @listener.press(event, commands) else return
  match shortcut {
    :release => replay.release()
    :play_or_pause => replay.play_or_pause()
    :step_back => replay.seek(replay.tick - 1)
    :step_forward => replay.seek(replay.tick + 1)
    :skip_to_end => replay.skip_to_end()
  }
}
