// Each change that an admin has made to the rules, newest first.
import extra/data_table
import ../../src/amendments { Listing }
import ./page_links { PageLinks }

pub view AmendmentList(listing: Listing, is_newest: Bool) {
  live columns = [
    data_table.column("saved", "When", sortable: false),
    data_table.column("admin", "Who", sortable: false, cell_class: "wrap"),
    data_table.column("what", "What", sortable: false, cell_class: "wrap"),
    data_table.column("was", "From", sortable: false, cell_class: "wrap"),
    data_table.column("now", "To", sortable: false, cell_class: "wrap"),
  ]

  // The server sends a page at a time, of up to 60 entries.
  live table = data_table.table(
    listing.entries,
    entry => "{entry.number} {entry.what}",
    @columns,
    data_table.Query { page_size: 100 },
  )

  <section class="amendments">
    <h2>"Changes to the rules"</h2>
    <data_table.Table
      table={@table}
      label="Changes to the rules"
      empty="No changes have been recorded."
    />
    <PageLinks address="/rules" items="changes" is_newest={is_newest} older={listing.older}/>
  </section>
}
