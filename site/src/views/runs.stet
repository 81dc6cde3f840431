// The logbook, from which an earlier wiring can be put back.
import fields
import extra/data_table
import ../bench
import ../history
import ../rules/blueprint
import ../rules/logbook { Contest, Entry }
import ../rules/score { Score }
import ../rules/ticks { time_text }
import ./parts { Parts }

// A run that tagged nobody has no time, and not a time of zero, which would sort as the quickest.
// `rank` puts whole scores in order, by tags and then by time.
data Marks { tags: Int, rank: Int, ticks: Int? }
Marks is fields.Fields

data Run { number: Int, wires: Text, heats: Marks, herd: Marks }
Run is fields.Fields

// No score's time comes near this many ticks.
const rank_per_tag = 10_000

fn marks_of(score: Score) -> Marks {
  Marks {
    tags: score.tags,
    rank: score.tags * rank_per_tag - score.ticks,
    ticks: if score.tags > 0 { score.ticks } else { none },
  }
}

fn run_of(entry: Entry) -> Run {
  Run {
    number: entry.number,
    wires: entry.blueprint,
    heats: marks_of(entry.score),
    herd: marks_of(entry.herd),
  }
}

pub view Runs() {
  live columns = [
    data_table.column("number", "Run", width: 120, cell_class: "wrap"),
    data_table.column("wires", "Wires", sortable: false),
    data_table.column("heats.rank", "Heats", numeric: true),
    data_table.column("heats.ticks", "Time to tag", numeric: true),
    data_table.column("herd.rank", "Herd", numeric: true),
    data_table.column("herd.ticks", "Last tag", numeric: true),
    data_table.actions_column("Refit", width: 80),
  ]
  live runs = history.book.entries.reversed().map(run_of)
  live table = data_table.table(@runs, run => "{run.number}", @columns)

  <section id="logbook" class="plate padded">
    <h2>"Logbook"</h2>
    <data_table.Table
      table={@table}
      label="Logbook"
      class="in-pane"
      empty={
        if history.is_unreadable {
          "The saved logbook couldn't be read. Your next run starts a new one."
        } else {
          "Each wiring that you run to the end is kept here."
        }
      }
    >
      view cell(run, field) {
        match field {
          "number" => {
            "{run.number} "
            for contest in Contest.all {
              if run.number == history.book.best(contest)?.number {
                <span class="best">"Best {contest.name}"</span>" "
              }
            }
          }
          "wires" => <Wires run={run}/>
          "heats.rank" => "{run.heats.tags}"
          "heats.ticks" => "{time_of(run.heats)}"
          "herd.rank" => "{run.herd.tags}"
          "herd.ticks" => "{time_of(run.herd)}"
          else => <Refit run={run}/>
        }
      }
    </data_table.Table>
  </section>
}

fn time_of(marks: Marks) -> Text { marks.ticks.map(time_text) else "–" }

view Wires(run: Run) {
  wiring = blueprint.parse(run.wires) else return

  <Parts wiring={wiring}/>
}

view Refit(run: Run) {
  wiring = blueprint.parse(run.wires) else return

  <button
    class="small"
    aria-label="Refit run {run.number}"
    disabled={run.wires == blueprint.write(bench.wiring)}
    on.click={bench.swap_in(wiring, "The cheetah has the wires of run {run.number}.")}
  >
    "Refit"
  </button>
}
