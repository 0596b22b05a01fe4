// The register as a table, with what this census has found so far.
import browser
import csv
import fields
import icons { Icon }
import extra/data_table { DataTable, column }
import widgets/dialog
import widgets/toasts
import ./census { Census }
import ./entry { Entry, Finding }
import ./fit { Tolerances }
import ./forest
import ./logbook
import ./place_form { PlaceForm }
import ./plot { Stem, Tag }
import ./words

type Tenths = Decimal(1)
type Hundredths = Decimal(2)

const not_found = "Not found yet"

pub data Listing {
  tag: Text,
  species: Text,
  quadrat: Text,
  east: Hundredths? = none,
  north: Hundredths? = none,
  before: Tenths? = none,
  now: Tenths? = none,
  status: Text = not_found,
}

pub Listing is fields.Fields

pub view Register(tolerances: Tolerances) {
  var being_placed: Entry? = none

  live entries = logbook.current.entries
  live rows = listings(logbook.current)
  live columns = [
    column("tag", "Tag"),
    column("species", "Species", filter: true),
    column("quadrat", "Quadrat"),
    column("east", "East (m)", searchable: false),
    column("north", "North (m)", searchable: false),
    column("before", "{plot.last_census} diameter (cm)", searchable: false),
    column("now", "{plot.this_census} diameter (cm)", searchable: false),
    column("status", "Status", filter: true),
    data_table.actions_column("Change", width: 200),
  ]
  live table = data_table.table(@rows, row => row.tag, @columns)

  <section class="register panel">
    <Totals/>
    <p class="hint">
      "The plot is made up. The crew has read every tag that it could in columns A to G, and has yet "
      "to visit H to J. Mark a tree as found when you read its tag, and it won't be offered."
    </p>
    <DataTable table={@table} label="Stems">
      view cell(row, field) {
        if field == "actions" {
          <Change
            tag={row.tag.to_int() else panic("a tag is a number")}
            on.place={@being_placed = value}
          />
        } else {
          "{@table.cell_text(row, field)}"
        }
      }
      view buttons() {
        <button
          disabled={@entries.is_empty()}
          on.click={Files.download(File([as_csv(@entries)], "census-{plot.this_census}.csv"))}
        >
          <Icon name={icons.download}/>"Download my records"
        </button>
      }
    </DataTable>
    if @being_placed is some(entry) {
      <PlaceForm entry={entry} tolerances={tolerances} on.close={@being_placed = none}/>
    }
  </section>
}

view Totals() {
  entries = logbook.current.entries
  found_count = forest.register.count(stem => logbook.found.has(stem.tag))

  <dl class="stats">
    <Total label="Stems in {plot.last_census}" count={forest.stem_count}/>
    <Total label="Found again" count={found_count}/>
    <Total label={not_found} count={forest.stem_count - found_count}/>
    <Total label="Retagged" count={entries.count(entry => entry.finding == :retagged)}/>
    <Total label="New trees" count={entries.count(entry => entry.finding == :new_tree)}/>
  </dl>
}

view Total(label: Str, count: Int) {
  <div><dt>{label}</dt><dd>{count.with_commas()}</dd></div>
}

// A tree that was only marked as found has no measurements to lose.
action ask_to_take_back(entry: Entry) {
  skip if running

  if entry.diameter is not none {
    question = "Take back {entry.tag}? Its measurements will be erased."
    detail = readers_of(entry).map(readers => "Its tag will no longer count as read in {readers}.")
    if not await dialog.confirm(
      question,
      detail: detail else "",
      accept: "Take it back",
      is_destructive: true,
    ) {
      return
    }
  }

  erase(entry)
}

fn erase(entry: Entry) {
  if logbook.take_back(entry) != :saved { return }
  if entry.finding == :tag_read and readers_of(entry) is some(readers) {
    toasts.show("{entry.tag} stays found, since {readers} read its tag.", duration: 15s)
  }
}

// Names the records that read this one's tag, if any did.
fn readers_of(entry: Entry) -> Text? {
  readers = logbook.current.readers_of(entry.tag)
  if readers.is_empty() { none } else { words.records_of(readers) }
}

view Change(tag: Tag, on.place: Entry) {
  if logbook.current.entries.first_where(entry => entry.tag == tag) is some(entry) {
    if entry.can_be_placed() {
      <button class="small" aria-label="Place it: {tag}" on.click={on.place(entry)}>
        "Place it"
      </button>
    }
    <button class="small" aria-label="Take back {tag}" on.click={ask_to_take_back(entry)}>
      "Take back"
    </button>
  } else if not logbook.found.has(tag) {
    <button
      class="ghost small"
      aria-label="Mark found: {tag}"
      on.click={_ = logbook.record(Entry { tag, finding: :tag_read })}
    >
      "Mark found"
    </button>
  }
}

fn listings(so_far: Census) -> List<Listing> {
  var rows = Map.of(forest.register, stem => (stem.tag, listing(stem)))
  for tag in so_far.found() {
    if edit rows.get(tag) is some(row) { row.status = Finding.tag_read.label }
  }

  for tag in forest.found_by_crew { rows[tag].status = "Found by the crew" }
  for entry in so_far.entries {
    newcomer = Listing {
      tag: "{entry.tag}",
      species: entry.species?.label else "not sure",
      quadrat: entry.place?.quadrat().name() else entry.quadrat,
      east: entry.place.map(at => Hundredths.units(at.x)),
      north: entry.place.map(at => Hundredths.units(at.y)),
    }

    edit row = rows.get_or_insert(entry.tag, newcomer)
    row.status = entry.finding.label
    row.now = entry.diameter.map(millimeters => Tenths.units(millimeters))
  }

  rows.values()
}

fn listing(stem: Stem) -> Listing {
  Listing {
    tag: "{stem.tag}",
    species: words.kind_of(stem),
    quadrat: stem.at.quadrat().name(),
    east: Hundredths.units(stem.at.x),
    north: Hundredths.units(stem.at.y),
    before: Tenths.units(stem.diameter),
  }
}

fn as_csv(entries: [Entry]) -> Text {
  var writer = csv.Writer.for_people(',')
  writer.write_row([
    "tag", "finding", "diameter_cm", "likely_species", "noted_quadrat", "tapes", "tags_read",
    "east_m", "north_m", "set_aside",
  ])
  for entry in entries {
    diameter = entry.diameter.map(millimeters => words.in_centimeters(millimeters)) else ""
    likely = entry.species?.label else ""
    writer.write_row([
      "{entry.tag}",
      entry.finding.label,
      diameter,
      likely,
      entry.quadrat,
      entry.tapes,
      entry.tags_read.map(tag => "{tag}").join("; "),
      entry.place.map(at => words.in_meters(at.x)) else "",
      entry.place.map(at => words.in_meters(at.y)) else "",
      entry.set_aside,
    ])
  }

  writer.take_text()
}
