// The first screen, which lists the surveys that this person may see.
import icons { Icon }
import extra/data_table
import widgets/relative_time { RelativeTime }
import ../../share/status { Status }
import ../../src/account
import ../../src/standards
import ../../src/surveys { Summary }
import ./layout { Shell }
import ./review { StatusBadge }

view SurveysScreen() at "/" in Shell {
  live me = await Server.account.me()
  live current = await Server.standards.current()
  live summaries = await Server.surveys.list()

  <title>"Surveys"</title>
  <header>
    <h1>
      if @me.is_designer { "All surveys" } else { "Your surveys" }
    </h1>
    if @current.set_by is not none {
      <a class="button primary" href="/new"><Icon name={icons.plus}/>"New survey"</a>
    }
  </header>
  if @current.set_by is none {
    <div class="empty">
      <Icon name={icons.layout_grid}/>
      <p>"Surveys can start once a designer has set the panel size and the clearances."</p>
      if @me.is_designer {
        <a class="button primary" href="/standard">"Set the standard"</a>
      }
    </div>
  } else if @summaries.is_empty() {
    <div class="empty">
      <Icon name={icons.house}/>
      <p>"There are no surveys yet. An address and two rough lengths are enough to start one."</p>
    </div>
  } else {
    <Totals summaries={@summaries}/>
    <SurveyTable summaries={@summaries} is_designer={@me.is_designer}/>
  }
}

view Totals(summaries: List<Summary>) {
  approved = summaries.filter(it => it.status is :approved)
  being_measured = summaries.count(it => it.status is :surveying | :sent_back | :withdrawn)
  in_review = summaries.count(it => it.status is :in_review)

  <dl class="stats wide-only">
    <div><dt>"Being measured"</dt><dd>"{being_measured}"</dd></div>
    <div><dt>"Waiting for review"</dt><dd>"{in_review}"</dd></div>
    <div><dt>"Roofs approved"</dt><dd>{approved.size.with_commas()}</dd></div>
    <div><dt>"Panels approved"</dt><dd>{approved.sum(it => it.certain).with_commas()}</dd></div>
  </dl>
}

const status_options =
  Status.all.map(it => data_table.FilterOption { value: it.name, label: it.title })

view SurveyTable(summaries: List<Summary>, is_designer: Bool) {
  live columns = [
    data_table.column("address", "Address"),
    data_table.column("adviser", "Adviser", filter: true),
    data_table.column("status", "Status", filter: true, options: status_options),
    data_table.column("changed_at", "Changed", searchable: false),
    data_table.column("certain", "Certain", numeric: true, searchable: false),
    data_table.column("doubtful", "Doubtful", numeric: true, searchable: false),
  ].filter(column => is_designer or column.field != "adviser")

  // A designer is looking for what to review, and an adviser for the roof that they were just on.
  // No column puts an adviser's canceled surveys last, so their rows stay in the order given.
  live rows = summaries.sorted_by(it => (it.status is :canceled, -it.changed_at.ms()))
  live order = if is_designer { "status,-changed_at" } else { "" }
  live table = data_table.table(@rows, it => it.id, @columns, default_sort: @order)

  <div class="stack">
    <data_table.Toolbar table={@table}/>
    <data_table.Table table={@table} label="Surveys">
      view cell(summary, field) {
        match field {
          "address" => <a class="row-link" href="/surveys/{summary.id}">{summary.address}</a>
          "status" => <StatusBadge status={summary.status}/>
          "changed_at" => <RelativeTime at={summary.changed_at} is_past={true}/>
          else => "{@table.cell_text(summary, field)}"
        }
      }
    </data_table.Table>
    <data_table.Footer table={@table}/>
  </div>
}
