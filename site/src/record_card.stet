// The part of the card that shows how the staged runs went.
import fields
import extra/data_table
import ./report { StagingReport }
import ./words

// `cells` has the text under each heading.
data Row { run: Int, cells: List<Text> }
Row is fields.Fields

pub view RecordCard(staging: StagingReport) {
  live rows = List.filled_by(staging.lines.size, age => {
    Row { run: staging.runs - age, cells: words.cells(staging.lines[age]) }
  })

  live table = data_table.table(@rows, row => "{row.run}", columns_of(staging))

  <section class="record" aria-label="The record">
    <data_table.Table table={@table} label="The last runs, newest first" cards={false}>
      // `columns_of` names each column by its place in `cells`.
      view cell(row, field) {
        place = field.to_int() else return
        if row.cells.get(place) is some(text) { {text} }
      }
    </data_table.Table>
    <div class="wins">{words.wins(staging)}</div>
  </section>
}

// A data table knows a column only by a field's name, which is text. The parties differ from one
// line-up to the next, so they can't be fields of Row, and each column is named by its place.
fn columns_of(staging: StagingReport) -> List<data_table.Column> {
  headings = ["angle"] + staging.entries.map(entry => entry.name.text()) + ["broke at"]
  List.filled_by(headings.size, place => {
    data_table.column("{place}", headings[place], sortable: false, has_data: false)
  })
}
