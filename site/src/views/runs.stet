// The logbook, from which an earlier wiring can be put back.
import fields
import extra/data_table
import ../bench
import ../history
import ../rules/blueprint
import ../rules/logbook { Entry }
import ../rules/ticks { time_text }
import ./parts { Parts }

// A run that tagged nobody has no time, and not a time of zero, which would sort as the quickest.
data Run { number: Int, wires: Text, tags: Int, ticks: Int? }
Run is fields.Fields

fn run_of(entry: Entry) -> Run {
  Run {
    number: entry.number,
    wires: entry.blueprint,
    tags: entry.score.tags,
    ticks: if entry.score.tags > 0 { entry.score.ticks } else { none },
  }
}

pub view Runs() {
  live columns = [
    data_table.column("number", "Run", width: 96),
    data_table.column("wires", "Wires", sortable: false),
    data_table.column("tags", "Tags", numeric: true),
    data_table.column("ticks", "Time to tag", numeric: true),
    data_table.actions_column("Refit", width: 80),
  ]
  live runs = history.book.entries.reversed().map(run_of)
  live table = data_table.table(@runs, run => "{run.number}", @columns)

  <section id="logbook" class="plate padded">
    <h2>"Logbook"</h2>
    <data_table.Table
      table={@table}
      label="Logbook"
      empty={
        if history.is_unreadable {
          "The saved logbook couldn't be read. Your next run starts a new one."
        } else {
          "Each wiring that you run to the end is kept here."
        }
      }
    >
      view cell(run, field) {
        match field {
          "number" => {
            "{run.number} "
            if run.number == history.book.best(:heats)?.number {
              <span class="best">"Best"</span>
            }
          }
          "wires" => <Wires run={run}/>
          "tags" => "{run.tags}"
          "ticks" => if run.ticks is some(ticks) { {time_text(ticks)} } else { "–" }
          else => <Refit run={run}/>
        }
      }
    </data_table.Table>
  </section>
}

view Wires(run: Run) {
  wiring = blueprint.parse(run.wires) else return

  <Parts wiring={wiring}/>
}

view Refit(run: Run) {
  wiring = blueprint.parse(run.wires) else return

  <button
    class="small"
    aria-label="Refit run {run.number}"
    disabled={run.wires == blueprint.write(bench.wiring)}
    on.click={bench.swap_in(wiring, "The cheetah has the wires of run {run.number}.")}
  >
    "Refit"
  </button>
}
