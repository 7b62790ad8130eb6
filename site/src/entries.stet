// The logbook's page: a row for each entry, under the heading of its meet.
import fields
import icons { Icon }
import extra/data_table { Query, column }
import ./double_press { GuardedButton }
import ./game
import ./logbook { Attempt, Entry, recent_limit }
import ./pairing
import ./playback
import ./prose { Prose }
import ./replay
import ./wording { gap, meters }

// An entry as it's written. `heading` is there on the newest of each meet.
data Row {
  number: Int,
  heading: Text?,
  is_record: Bool,
  is_clean: Bool,
  name: Text,
  bar: Text,
  attempt: Text,
  verdict: Text,
  peak: Text,
  margin: Text,
}

Row is fields.Fields

table ordinal(attempt: Attempt) -> Str {
  1 => "First"
  2 => "Second"
  3 => "Third"
}

// Its first jumps may have gone, or be from before the logbook.
fn meet_heading(entries: [Entry], meet: Int) -> Text? {
  earliest = try entries.last_where(entry => entry.meet == meet)
  "Meet {meet} began {if earliest.opens_meet { "with" } else { "before" }} jump {earliest.number}"
}

fn rows_of(entries: [Entry], record: Entry?) -> List<Row> {
  List.filled_by(entries.size, i => {
    entry = entries[i]
    is_newest = i == 0 or entries[i - 1].meet != entry.meet
    Row {
      number: entry.number,
      heading: if is_newest { meet_heading(entries, entry.meet) } else { none },
      is_record: entry == record,
      is_clean: entry.score is :cleared(_, _),
      name: "Jump {entry.number}",
      bar: meters(entry.bar),
      attempt: ordinal(entry.attempt),
      verdict: entry.verdict,
      peak: if entry.score is :cleared(peak, _) | :missed(peak) { meters(peak) } else { "" },
      margin: if entry.score is :cleared(_, margin) { gap(margin) } else { "" },
    }
  })
}

pub view Entries() {
  live columns = [
    column("name", "Jump", sortable: false),
    column("bar", "Bar", sortable: false),
    column("attempt", "Attempt", sortable: false),
    column("verdict", "Verdict", sortable: false, cell_class: "wrap"),
    column("peak", "Peak", sortable: false),
    column("margin", "Cleared by", sortable: false),
    data_table.actions_column("Actions", width: 280),
  ]

  live rows = data_table.table(
    rows_of(game.book.entries(), game.book.record),
    it => it.name,
    @columns,
    Query { page_size: recent_limit + 1 },
  )

  <section id="logbook" class="panel" aria-label="Logbook">
    <h2>"Logbook"</h2>
    <data_table.Table
      table={@rows}
      label="Her jumps"
      empty="Each jump that she makes is entered here."
      class="in-pane"
    >
      view row(index, row) {
        if row.record.heading is some(words) {
          <tr class="meet"><td colspan={@columns.size}><h3>{words}</h3></td></tr>
        }
        <data_table.TableRow
          table={@rows}
          index={index}
          row={row}
          cell={Cell}
          class="entry"
          class.on-show={playback.shown?.entry.number == row.record.number}
        />
      }
    </data_table.Table>
  </section>
}

view Cell(row: Row, field: Text) {
  match field {
    "name" => {
      <b>{row.name}</b>
      if row.is_record { " " <span class="badge primary">"Record"</span> }
    }
    "bar" => <Prose words={row.bar}/>
    "attempt" => "{row.attempt}"
    "verdict" => {
      <b class={if row.is_clean { "made" } else { "missed" }}>
        if row.is_clean { "O" } else { "X" }
      </b>
      <Prose words=" {row.verdict}"/>
    }
    "peak" => <Prose words={row.peak}/>
    "margin" => <Prose words={row.margin}/>
    else => if game.book.find(row.number) is some(entry) { <Actions entry={entry}/> }
  }
}

view Actions(entry: Entry) {
  live pin_label = if entry == pairing.pinned { "Unpin" } else { "Pin" }

  <div class="actions">
    <GuardedButton
      class="small"
      aria-label="Watch jump {entry.number}"
      counts_once
      moves_things
      disabled={playback.is_live}
      on.press={replay.watch(entry.number)}
    >
      "Watch"
    </GuardedButton>

    // The controls are out of sight from here, so a tick says that they have this plan.
    <button
      class="small"
      aria-label="Use this plan, from jump {entry.number}"
      aria-current={entry.plan == game.draft}
      disabled={playback.is_live}
      on.click={game.change_plan(:go_back(entry.plan))}
    >
      <Icon name={if entry.plan == game.draft { icons.check } else { icons.sliders_vertical }}/>
      "Use this plan"
    </button>
    <button
      class="small pin"
      class.pinned={entry == pairing.pinned}
      aria-label="{@pin_label} jump {entry.number}"
      disabled={playback.is_live}
      on.click={pairing.pin_or_unpin(entry)}
    >
      {@pin_label}
    </button>
  </div>
}
