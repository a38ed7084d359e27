// Every matter in the office, to sort and search.
import fields
import icons { Icon }
import locale
import text_search
import time { Date }
import extra/data_table { column, DataTable, Query }
import widgets/tabs
import ../../src/matters { ClosedMatter }
import ../../src/next_step { NextStep }
import ./label_search { Spellings }
import ./shell { Shell }
import ./silence_meter { SilenceMeter }
import ./words

type Shelf = open | closed

view MattersScreen(edit shelf: Shelf = :open) at "/matters" in Shell {
  live open = await Server.matters.list_open()
  live closed = await Server.matters.list_closed()

  <title>"Matters"</title>
  <header>
    <h1>"Matters"</h1>
    <a class="button primary" href="/new"><Icon name={icons.plus}/>"Open a matter"</a>
  </header>
  <tabs.Tabs
    id="shelves"
    aria-label="Matters"
    items={Shelf.all}
    selected={@shelf}
    on.select={@shelf = value}
  >
    view label(tab) {
      if tab is :open { "Open ({@open.size})" } else { "Closed ({@closed.size})" }
    }
  </tabs.Tabs>
  <tabs.Panel id="shelves">
    if @shelf is :open { <OpenTable steps={@open}/> } else { <ClosedTable closed={@closed}/> }
  </tabs.Panel>
}

// A table's own search knows nothing of look-alikes. So each row is given the words of the search
// that its label only has in another spelling, in a field that the table searches and doesn't draw.
// Most keys then change no row, which saves the table from reading them all again.
helper label_matching(labels: List<Text>) {
  pub var query = Query {}
  live spelled = labels.map(it => (text_search.fold(it), Spellings(it)))
  live wanted = @query.search_words().map(it => (copy it, Spellings(it)))

  // There's one for each label.
  pub live hits: List<Text> = @spelled.map(((plain, spellings)) => {
    missed = @wanted.filter(((word, part)) => not plain.contains(word) and spellings.contains(part))
    missed.map(it => copy it.0).join(" ")
  })

  pub fn search(next: Query) { @query = next }
}

// The table sorts, searches and filters by these fields.
data OpenRow {
  id: Text,
  label: Text,
  label_hits: Text,
  task: Text,
  owner: Text,
  due: Date,
  silent_days: Int,
  standing: Text,
}

OpenRow is fields.Fields

fn OpenRow.new(next: NextStep, label_hits: Str) -> OpenRow {
  OpenRow {
    id: next.matter_id,
    label: next.label,
    label_hits,
    task: next.step.plan.task,
    owner: next.owner,
    due: next.step.plan.due,
    silent_days: next.silence.days_so_far(),
    standing: if next.silence.is_too_long() { "Too quiet" } else { "Within limit" },
  }
}

view OpenTable(steps: [NextStep]) {
  live silences = Map.of(steps, it => (Text(it.matter_id), copy it.silence))
  live columns = [
    column("label", "File", cell_class: "wraps", also_shows: ["label_hits"]),
    column("task", "Next step", cell_class: "wraps"),
    column("owner", "Owner", filter: true),
    column("due", "Date", searchable: false),
    column("silent_days", "Silence", searchable: false),
    column("standing", "Standing", filter: true),
  ]
  live matching = label_matching(steps.map(it => copy it.label))
  live rows = List.filled_by(steps.size, i => OpenRow(steps[i], @matching.hits[i]))
  live table = data_table.table(
    @rows,
    row => row.id,
    @columns,
    @matching.query,
    default_sort: "label",
    on.query: @matching.search(value),
  )

  <DataTable table={@table} label="Open matters" empty="No matters are open.">
    view cell(row, field) {
      silence = @silences.get(row.id) else return
      match field {
        "label" => <a class="row-link" href="/matters/{row.id}">{row.label}</a>
        "due" => <span class="date" class.danger={row.due < silence.today}>
          {words.due(row.due, silence.today)}
        </span>
        "silent_days" => <SilenceMeter silence={silence}/>
        "standing" => <span class="standing" data-standing={silence.standing().name}>
          {row.standing}
        </span>
        else => "{@table.cell_text(row, field)}"
      }
    }
  </DataTable>
}

data ClosedRow { id: Text, label: Text, label_hits: Text, about: Text, closed_on: Date }

ClosedRow is fields.Fields

fn ClosedRow.new(matter: ClosedMatter, label_hits: Str) -> ClosedRow {
  ClosedMatter { id, label, about, closed_on } = matter
  ClosedRow { id, label, label_hits, about, closed_on }
}

view ClosedTable(closed: List<ClosedMatter>) {
  live columns = [
    column("label", "File", cell_class: "wraps", also_shows: ["label_hits"]),
    column("about", "About", cell_class: "wraps"),
    column("closed_on", "Closed on", searchable: false),
  ]
  live matching = label_matching(closed.map(it => copy it.label))
  live rows = List.filled_by(closed.size, i => ClosedRow(closed[i], @matching.hits[i]))
  live table = data_table.table(
    @rows,
    row => row.id,
    @columns,
    @matching.query,
    default_sort: "-closed_on",
    on.query: @matching.search(value),
  )

  <DataTable table={@table} label="Closed matters" empty="No matter has been closed.">
    view cell(row, field) {
      match field {
        "label" => <a class="row-link" href="/matters/{row.id}">{row.label}</a>
        "closed_on" => <span class="date">{locale.date(row.closed_on)}</span>
        else => "{@table.cell_text(row, field)}"
      }
    }
  </DataTable>
}
