// Shows, piece by piece, which of a sheet's meters earn credit and which are a repeated claim.
import locale
import ../../share/stretch { Stretch }
import ../../src/outcome { Finding, Outcome, Piece }
import ./labels { meters }
import ./road_bar { RoadBar, look_of }

pub view OutcomeView(
  stretch: Stretch,
  outcome: Outcome,
  is_accepted: Bool = false,
  is_part: Bool = false,
) {
  <div class="stack outcome">
    <p class="earns">
      if is_accepted { "Earns " } else { "Would earn " }
      <strong>{meters(outcome.effect.earns)}</strong>
      " of the {meters(stretch.length())} "
      if is_part { "in this part" } else { "claimed" }
    </p>
    <RoadBar whole={stretch} pieces={outcome.pieces}/>
    <ul class="list pieces">
      for piece in outcome.pieces key piece.stretch.from { <PieceRow piece={piece}/> }
    </ul>
    for taken in outcome.effect.takes key taken.sheet {
      <p class="alert">
        <span>
          if is_accepted { "It's ahead of " } else { "It would go ahead of " }
          <a href="/sheets/{taken.sheet}">"sheet {taken.sheet}"</a>
          if is_accepted {
            ", for which {taken.crew.name} would otherwise earn {meters(taken.meters)} more."
          } else {
            ", and take {meters(taken.meters)} of credit that {taken.crew.name} has now."
          }
        </span>
      </p>
    }
    if not is_accepted { <CarriedNotice sheets={outcome.carried}/> }
    for rival in outcome.rivals key rival.sheet {
      <p class="alert warning">
        <span>
          <a href="/sheets/{rival.sheet}">"Sheet {rival.sheet}"</a>
          " from {rival.crew.name} is ahead in line. If it's accepted, this earns {meters(rival.meters)} less."
        </span>
      </p>
    }
  </div>
}

pub view CarriedNotice(sheets: List<Int>) {
  if sheets.is_empty() { return }

  noun = if sheets.size == 1 { "sheet" } else { "sheets" }
  numbers = locale.list(sheets.sorted().map(it => "{it}"))

  <p class="alert warning carried">
    "The period is closed for {noun} {numbers}, so that change of credit will be carried forward."
  </p>
}

view PieceRow(piece: Piece) {
  <li>
    <span class="swatch {look_of(piece.finding)}"></span>
    <div>
      <FindingText finding={piece.finding}/>
      <small>{piece.stretch.label()}</small>
    </div>
    if piece.finding is :cleared(_) {
      <span class="muted">"No credit"</span>
    } else {
      <strong class="number">{meters(piece.stretch.length())}</strong>
    }
  </li>
}

pub view FindingText(finding: Finding) {
  <span>
    match finding {
      :winter => "Winter snow"
      :buried(
        burial
      ) => "Buried again by {burial.cause.name} {burial.blockage} on {locale.date(burial.date, :month_and_day)}"
      :cleared(clearing) => {
        "Already cleared by {clearing.crew.name} on {locale.date(clearing.date, :month_and_day)}, in "
        <a href="/sheets/{clearing.sheet}">"sheet {clearing.sheet}"</a>
      }
    }
  </span>
}
