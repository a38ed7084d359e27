// Every matter in the office, to sort and search.
import fields
import icons { Icon }
import locale
import time { Date }
import extra/data_table { column, DataTable }
import widgets/tabs
import ../../src/matters { ClosedMatter }
import ../../src/next_step { NextStep }
import ./label_search
import ./shell { Shell }
import ./silence_meter { SilenceMeter }
import ./words

type Shelf = open | closed

view MattersScreen(edit shelf: Shelf = :open) at "/matters" in Shell {
  live open = await Server.matters.list_open()
  live closed = await Server.matters.list_closed()

  <title>"Matters"</title>
  <header>
    <h1>"Matters"</h1>
    <a class="button primary" href="/new"><Icon name={icons.plus}/>"Open a matter"</a>
  </header>
  <tabs.Tabs
    id="shelves"
    aria-label="Matters"
    items={Shelf.all}
    selected={@shelf}
    on.select={@shelf = value}
  >
    view label(tab) {
      if tab is :open { "Open ({@open.size})" } else { "Closed ({@closed.size})" }
    }
  </tabs.Tabs>
  <tabs.Panel id="shelves">
    if @shelf is :open { <OpenTable steps={@open}/> } else { <ClosedTable closed={@closed}/> }
  </tabs.Panel>
}

// The table sorts, searches and filters by these fields. `label_search.searched` explains `alike`.
data OpenRow {
  id: Text,
  label: Text,
  alike: Text,
  task: Text,
  owner: Text,
  due: Date,
  silent_days: Int,
  standing: Text,
}

OpenRow is fields.Fields

fn OpenRow.new(next: NextStep, alike: Str) -> OpenRow {
  OpenRow {
    id: next.matter_id,
    label: next.label,
    alike,
    task: next.step.plan.task,
    owner: next.owner,
    due: next.step.plan.due,
    silent_days: next.silence.days_so_far(),
    standing: if next.silence.is_too_long() { "Too quiet" } else { "Within limit" },
  }
}

view OpenTable(steps: [NextStep]) {
  live silences = Map.of(steps, it => (Text(it.matter_id), copy it.silence))
  live columns = [
    column("label", "File", cell_class: "wraps", also_shows: ["alike"]),
    column("task", "Next step", cell_class: "wraps"),
    column("owner", "Owner", filter: true),
    column("due", "Date", searchable: false),
    column("silent_days", "Silence", searchable: false),
    column("standing", "Standing", filter: true),
  ]
  live search = label_search.searched(steps, it => copy it.label, (it, alike) => OpenRow(it, alike))
  live table = data_table.table(
    @search.rows,
    row => row.id,
    @columns,
    @search.query,
    default_sort: "label",
    on.query: @search.show(value),
  )

  <DataTable table={@table} label="Open matters" empty="No matters are open.">
    view cell(row, field) {
      silence = @silences.get(row.id) else return
      match field {
        "label" => <a class="row-link" href="/matters/{row.id}">{row.label}</a>
        "due" => <span class="date" class.danger={row.due < silence.today}>
          {words.due(row.due, silence.today)}
        </span>
        "silent_days" => <SilenceMeter silence={silence}/>
        "standing" => <span class="standing" data-standing={silence.standing().name}>
          {row.standing}
        </span>
        else => "{@table.cell_text(row, field)}"
      }
    }
  </DataTable>
}

data ClosedRow { id: Text, label: Text, alike: Text, about: Text, closed_on: Date }

ClosedRow is fields.Fields

fn ClosedRow.new(matter: ClosedMatter, alike: Str) -> ClosedRow {
  ClosedMatter { id, label, about, closed_on } = matter
  ClosedRow { id, label, alike, about, closed_on }
}

view ClosedTable(closed: List<ClosedMatter>) {
  live columns = [
    column("label", "File", cell_class: "wraps", also_shows: ["alike"]),
    column("about", "About", cell_class: "wraps"),
    column("closed_on", "Closed on", searchable: false),
  ]
  live search =
    label_search.searched(closed, it => copy it.label, (it, alike) => ClosedRow(it, alike))
  live table = data_table.table(
    @search.rows,
    row => row.id,
    @columns,
    @search.query,
    default_sort: "-closed_on",
    on.query: @search.show(value),
  )

  <DataTable table={@table} label="Closed matters" empty="No matter has been closed.">
    view cell(row, field) {
      match field {
        "label" => <a class="row-link" href="/matters/{row.id}">{row.label}</a>
        "closed_on" => <span class="date">{locale.date(row.closed_on)}</span>
        else => "{@table.cell_text(row, field)}"
      }
    }
  </DataTable>
}
