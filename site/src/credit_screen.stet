// Each crew's credit, for the whole season or for a period, which is kept in the address.
import browser
import icons { Icon }
import time
import extra/data_table
import ../../src/credit { CrewCredit, Tally }
import ./labels { CrewBadge, meters }
import ./layout { Field, Shell }

view CreditScreen(
  edit from: time.Date? = none,
  edit through: time.Date? = none,
) at "/credit" in Shell {
  live totals = await Server.credit.totals(@from, @through)

  fn download() {
    rows = await Server.credit.statement(@from, @through)
    Files.download(File([rows], "credit.csv"))
  }

  <title>"Credit"</title>
  <header>
    <hgroup>
      <h1>"Credit"</h1>
      <p>"A meter of road earns credit once each time that it's blocked."</p>
    </hgroup>
    <button on.click={await download()}><Icon name={icons.download}/>"Download by sheet"</button>
  </header>
  <div class="row period">
    <Field label="Cleared from" type="date" value={edit @from}/>
    <Field label="Through" type="date" value={edit @through}/>
    if @from is not none or @through is not none {
      <button class="ghost" on.click={(@from, @through) = (none, none)}>"Show all dates"</button>
    }
  </div>
  if @from is some(first) and @through is some(last) and last < first {
    <p class="alert warning">"That period ends before it begins."</p>
  }
  <Summary tally={@totals.all}/>
  <CrewTable crews={@totals.crews}/>
  if @totals.all.could_move > 0 {
    <p class="muted">
      "Credit could still move where a sheet that's ahead in line is "
      <a href="/sheets?filter=sheet.status:waiting">"waiting for the engineer"</a>
      "."
    </p>
  }
}

view Summary(tally: Tally) {
  <dl class="stats">
    <div><dt>"Credited to all crews"</dt><dd>{meters(tally.credited)}</dd></div>
    <div>
      <dt><span class="swatch winter"></span>" For winter snow"</dt><dd>{meters(tally.winter)}</dd>
    </div>
    <div>
      <dt><span class="swatch buried"></span>" For road buried again"</dt>
      <dd>{meters(tally.buried)}</dd>
    </div>
    <div>
      <dt><span class="swatch clear"></span>" Repeated, not credited"</dt>
      <dd>{meters(tally.repeated)}</dd>
    </div>
  </dl>
}

view CrewTable(crews: List<CrewCredit>) {
  live columns = [
    data_table.column("crew.name", "Crew"),
    data_table.column("shares", "What it claimed", cell_class: "wide-only", has_data: false),
    data_table.column("tally.credited", "Credited"),
    data_table.column("tally.winter", "Winter snow"),
    data_table.column("tally.buried", "Buried again"),
    data_table.column("tally.repeated", "Repeated"),
    data_table.column("tally.could_move", "Could still move"),
    data_table.column("sheets", "Sheets"),
  ]
  live table =
    data_table.table(crews, it => "{it.crew.number}", @columns, default_sort: "-tally.credited")
  live most = crews.map(it => it.tally.credited + it.tally.repeated).max() else 0

  <data_table.Table table={@table} label="Credit by crew" empty="There are no crews yet.">
    view cell(line, field) {
      match field {
        "crew.name" => <CrewBadge crew={line.crew}/>
        "shares" => <Shares tally={line.tally} most={@most}/>
        "tally.credited" => <strong>{meters(line.tally.credited)}</strong>
        "tally.winter" => "{meters(line.tally.winter)}"
        "tally.buried" => "{meters(line.tally.buried)}"
        "tally.repeated" => "{meters(line.tally.repeated)}"
        "tally.could_move" => <span class.warning={line.tally.could_move > 0}>
          {meters(line.tally.could_move)}
        </span>
        else => "{line.sheets}"
      }
    }
  </data_table.Table>
  if @table.page_count > 1 { <data_table.Footer table={@table}/> }
}

// The bars share a scale, on which `most` fills the cell.
view Shares(tally: Tally, most: Int) {
  scale = 100.0 / F64(max(most, 1))

  <div class="shares" aria-hidden="true">
    <span class="winter" style.width="{(F64(tally.winter) * scale).round_to(2)}%"></span>
    <span class="buried" style.width="{(F64(tally.buried) * scale).round_to(2)}%"></span>
    <span class="clear" style.width="{(F64(tally.repeated) * scale).round_to(2)}%"></span>
  </div>
}
