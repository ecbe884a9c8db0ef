// The certificates that the hall knows, and how many members hold each.
import extra/data_table
import ../../src/certificates
import ./layout { Shell }

view CertificatesScreen() at "/certificates" in Shell {
  live listed = await Server.certificates.list()
  live columns = [
    data_table.column("name", "Certificate"),
    data_table.column("holders", "Members who hold it"),
    data_table.column("expired", "Expired"),
    data_table.actions_column("Remove", width: 112),
  ]
  live table = data_table.table(@listed, row => row.name, @columns, default_sort: "name")

  <title>"Certificates"</title>
  <header>
    <hgroup>
      <h1>"Certificates"</h1>
      <p>"A job can ask for one of these. Tick them on each member's card in the roster."</p>
    </hgroup>
  </header>
  <form
    class="row short-form"
    on.submit={
      await Server.certificates.add(form)
      form.reset()
    }
  >
    <div>
      <input
        name="name"
        aria-label="New certificate"
        placeholder="New certificate, such as Crane"
        required
      />
    </div>
    <button class="primary">"Add certificate"</button>
  </form>
  <data_table.Table table={@table} label="Certificates" empty="There are none yet.">
    view cell(row, field) {
      if field != "actions" {
        "{@table.cell_text(row, field)}"
      } else if row.holders + row.expired == 0 {
        <button
          class="small"
          aria-label="Remove {row.name}"
          on.click={await Server.certificates.remove(row.name)}
        >
          "Remove"
        </button>
      }
    }
  </data_table.Table>
  if @table.page_count > 1 { <data_table.Footer table={@table}/> }
}
