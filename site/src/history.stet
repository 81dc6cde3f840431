// The logbook that the browser keeps.
import storage
import ./replay
import ./rules/logbook { Logbook }

live saved = storage.slot("logbook", Logbook(), from_text: Logbook.read)

pub live book = @saved.value
pub live is_unreadable = @saved.is_unreadable

task record_run {
  run while replay.is_settled

  hunt = replay.shown
  @saved.change(it => it.record(hunt))
}
