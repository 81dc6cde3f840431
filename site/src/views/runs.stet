// The logbook, from which an earlier wiring can be put back.
import fields
import storage
import extra/data_table
import ../bench
import ../paint/colors { color_of }
import ../replay
import ../rules/blueprint
import ../rules/logbook { Entry, Logbook }
import ../rules/ticks { time_text }
import ../words/labels { signed_percent }

data Run { number: Int, wires: Text, tags: Int, ticks: Int }
Run is fields.Fields

fn run_of(entry: Entry) -> Run {
  Run {
    number: entry.number,
    wires: entry.blueprint,
    tags: entry.score.tags,
    ticks: entry.score.ticks,
  }
}

live book = storage.slot("logbook", Logbook(), from_text: Logbook.read)

task record_run {
  run while replay.is_settled

  hunt = replay.shown
  @book.change(it => it.record(hunt))
}

pub view Runs() {
  live columns = [
    data_table.column("number", "Run", width: 96),
    data_table.column("wires", "Wires", sortable: false),
    data_table.column("tags", "Tags", numeric: true),
    data_table.column("ticks", "Time to tag", numeric: true),
    data_table.actions_column("Refit", width: 80),
  ]
  live runs = @book.value.entries.reversed().map(run_of)
  live table = data_table.table(@runs, run => "{run.number}", @columns)

  <section id="logbook" class="plate padded">
    <h2>"Logbook"</h2>
    <data_table.Table
      table={@table}
      label="Logbook"
      empty={
        if @book.is_unreadable {
          "The saved logbook couldn't be read. Your next run starts a new one."
        } else {
          "Each wiring that you run to the end is kept here."
        }
      }
    >
      view cell(run, field) {
        match field {
          "number" => {
            "{run.number} "
            if run.tags > 0 and run.number == @book.value.best()?.number {
              <span class="best">"Best"</span>
            }
          }
          "wires" => <Wires run={run}/>
          "tags" => "{run.tags}"
          "ticks" => if run.tags == 0 { "–" } else { {time_text(run.ticks)} }
          else => <Refit run={run}/>
        }
      }
    </data_table.Table>
  </section>
}

view Wires(run: Run) {
  wiring = blueprint.parse(run.wires) else return

  <div class="parts">
    if wiring.wires.is_empty() { "None" }
    for wire in wiring.wires {
      <small>
        <span style.color={color_of(wire.route.signal)}>{wire.route.label()}</span>
        " {signed_percent(wire.strength)}, {time_text(wire.delay)}"
      </small>
    }
  </div>
}

view Refit(run: Run) {
  wiring = blueprint.parse(run.wires) else return

  <button
    class="small"
    aria-label="Refit run {run.number}"
    disabled={run.wires == blueprint.write(bench.wiring)}
    on.click={bench.swap_in(wiring, "The cheetah has the wires of run {run.number}.")}
  >
    "Refit"
  </button>
}
