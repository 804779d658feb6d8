// The keyboard shortcuts.
import widgets/shortcuts { Command }
import ./help
import ./maze { Finger }
import ./play

pub type Order = dive(Finger) | zoom_out | zoom_to_top | show_help

pub live commands: List<Command<Order>> = [
  Command { id: :dive(:thumb), label: "Take the thumb", keys: "1" },
  Command { id: :dive(:index), label: "Take the index finger", keys: "2" },
  Command { id: :dive(:middle), label: "Take the middle finger", keys: "3" },
  Command { id: :dive(:ring), label: "Take the ring finger", keys: "4" },
  Command { id: :dive(:little), label: "Take the little finger", keys: "5" },
  Command { id: :zoom_out, label: "Zoom out one hand", keys: "backspace" },
  Command { id: :zoom_to_top, label: "Zoom out to the first hand", keys: "0" },
  Command { id: :show_help, label: "Show this help", keys: "?" },
]

var listener = shortcuts.Listener()

pub fn press(event: KeyEvent) {
  order = @listener.press(event, @commands) else return
  match order {
    :dive(finger) => play.dive(finger)
    :zoom_out => play.zoom_out()
    :zoom_to_top => play.zoom_out_to(0)
    :show_help => help.open()
  }
}
