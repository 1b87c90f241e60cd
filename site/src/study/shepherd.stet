// The way out for a player who's stuck. The shepherd tells the rule one part at a time.
import icons { Icon }
import widgets/dialog
import ../progress/studying
import ../rules/specimen { Clue, Specimen }
import ../rules/study { Study }

pub view Shepherd(specimen: Specimen, study: Study, clue: Clue?) {
  live has_told_all = clue?.is_whole_rule else false

  fn ask() {
    if study.is_unaided() {
      is_confirmed = await dialog.confirm(
        "Ask the shepherd?",
        detail: "You'll be told one part of the rule, but you won't win the Sharp eye ribbon for this breed.",
        accept: "Ask",
      )

      if not is_confirmed { return }
    }

    studying.take_clue(specimen)
  }

  <aside aria-label="The shepherd">
    <p role="status">
      if clue is some(told) {
        "“{told.words}{if @has_told_all { "." } else { "…" }}”"
      } else if study.is_unaided() {
        "“Get it right first time, and there's a ribbon in it.”"
      } else {
        "“Stuck? I've kept these for years.”"
      }
    </p>
    if not @has_told_all {
      <button class="ghost small" on.click={await ask()}>
        <Icon name={icons.lightbulb}/>
        if study.clues == 0 { "Ask the shepherd" } else { "Ask for more" }
      </button>
    }
  </aside>
}
