import icons { Icon }
import widgets/dialog
import ../progress/studying
import ../progress/theory_edits
import ../rules/parts { Rule }
import ../rules/rivals
import ../rules/specimen { Entry, Findings, Specimen }
import ../rules/wording
import ./builder { Builder }
import ./shepherd { Shepherd }

// `nothing_else_fits` is true only once the player has asked.
pub view TheoryCard(
  specimen: Specimen,
  findings: Findings,
  edit shows_tracks: Bool,
  nothing_else_fits: Bool,
  on.ask,
  on.submit,
  on.go_home,
) {
  live study = findings.study

  // Unlike the findings, these stay as they are when the pasture is saved.
  live entries = findings.entries
  live theory = findings.study.theory
  live may_ask = rivals.may_ask(@theory, @entries)

  <section class="sheet" aria-label="Your theory">
    <header>
      <h2>
        if @study.is_solved { "You've found its rule" } else { "Your theory" }
      </h2>
      <label>
        <input type="checkbox" role="switch" checked={edit @shows_tracks}/>
        "Draw it on the pasture"
      </label>
      // Below the parts it would move as they come and go, and a second press could hit another
      // button.
      if not @study.is_solved {
        <button
          class="ghost small"
          disabled={not theory_edits.can_undo(specimen)}
          on.click={theory_edits.undo(specimen)}
        >
          <Icon name={icons.undo_2}/> "Undo theory change"
        </button>
      }
    </header>
    if not @study.is_solved {
      <Builder
        theory={@theory}
        region={specimen.region}
        on.change={theory_edits.make(specimen, value)}
      />
    }
    <p class="sentence">{wording.describe(@theory, specimen.region)}</p>
    if findings.discovery is some(discovery) {
      <p class="muted">{discovery.lore}</p>
      <footer>
        <button class="primary" on.click={on.go_home()}>"Bring the flock home"</button>
        <button class="ghost small" on.click={await forget(specimen)}>"Forget this breed"</button>
      </footer>
    } else {
      <footer>
        <Agreement entries={@entries} theory={@theory}/>
        <button class="submit" on.click={on.submit()}>"Test my theory"</button>
      </footer>
      // This comes and goes as the player counts, so "Test my theory" mustn't move into its place.
      if @may_ask {
        <div class="doubt">
          <button on.click={on.ask()}>"Could it be anything else?"</button>
          <p role="status">
            if nothing_else_fits { "Nothing else fits your notebook." }
          </p>
        </div>
      }
      <Shepherd specimen={specimen} study={@study} clue={findings.clue}/>
    }
  </section>
}

fn forget(specimen: Specimen) {
  is_confirmed = await dialog.confirm(
    "Forget the {specimen.name}?",
    detail: "Its notes, its rule and its ribbons will be gone, and you can study it afresh.",
    accept: "Forget",
    is_destructive: true,
  )

  if is_confirmed { studying.forget(specimen) }
}

view Agreement(entries: [Entry], theory: Rule) {
  live misfits = entries.count(entry => not entry.note.fits(theory, entry.told))

  <p class="agreement" class.wrong={@misfits > 0}>
    if entries.is_empty() {
      "It's only a guess until you've counted."
    } else if @misfits == 0 {
      "It fits everything in your notebook."
    } else {
      "It goes against {@misfits} of your notes."
    }
  </p>
}
