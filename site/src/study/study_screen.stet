// The first half of the game, in which a breed's rule is worked out.
import ../holder { holder }
import ../progress/studying
import ../rules/board
import ../rules/moves
import ../rules/parts { Rule }
import ../rules/pasture { Pasture }
import ../rules/rivals { Asked }
import ../rules/routes { Route }
import ../rules/specimen { Outcome, Specimen }
import ../rules/study { Note, Reading }
import ./editor { Editor }
import ./keys
import ./notebook { Notebook }
import ./theory_card { TheoryCard }
import ./verdict { Acceptance, Rejection }
import ./workbench { Workbench }

pub view StudyScreen(specimen: Specimen, on.go_home) {
  live findings = studying.findings_on(specimen)
  live study = @findings.study
  var bench = Workbench(@study.pasture())
  var shows_tracks = true
  live keyboard =
    keys.listen(on.take_up: @bench.tool = value, on.count: count(), on.undo: @bench.undo())

  // The theory is kept with its verdict, since another tab may change it while that's showing.
  var judged: (Rule, Outcome)? = none

  live asked = holder<Asked>((_, it) => it.applies_to(@study, @bench.pasture))
  live answer = @asked.standing(specimen.id)?.answer

  // The count is a secret until it's asked for.
  live reading = @study.note_on(@bench.pasture).map(at => @findings.entries[at].told)
  live predicted = moves.moves(@study.theory, @bench.pasture)
  live prediction = Note { pasture: @bench.pasture }.reading(@study.theory)
  live tracks: List<Route> = if @shows_tracks { @predicted } else { [] }

  // Just looking at a sheep saves nothing, or every stray that was passed over would be listed.
  task save_pasture {
    restart on @bench.pasture

    if @bench.pasture != @study.pasture() { studying.lay_out(specimen, @bench.pasture) }
  }

  fn count() { studying.count(specimen, @bench.pasture) }

  fn submit() {
    outcome = studying.submit(specimen)
    if outcome is :rejected(refutation) { @bench.lay_out(refutation.pasture) }
    @judged = (@study.theory, outcome)
  }

  // On a phone, the theory and the notebook are a long way below the board.
  fn show(pasture: Pasture) {
    @bench.lay_out(pasture)
    Window.scroll_into_view("bench")
  }

  fn ask() {
    latest = studying.ask_for_rival(specimen)
    @asked.hold(specimen.id, latest)
    if latest?.answer is some(:count_this(pasture)) {
      show(pasture)

      // A low window hasn't room for all of the bench.
      Window.scroll_into_view("counter")
    }
  }

  <section
    id="bench"
    class="board-side"
    aria-label="Lay out a pasture"
    on.keydown={@keyboard.hear_on_bench(event)}
  >
    <Editor bench={edit @bench} coat={specimen.coat} reading={@reading} predicted={@tracks}/>
    <Counter
      reading={@reading}
      predicted={@prediction}
      has_clover={@bench.pasture.has_clover()}
      is_invited={@answer is some(:count_this(_))}
      on.count={count()}
    />
  </section>
  <div class="paper-side">
    <TheoryCard
      specimen={specimen}
      findings={@findings}
      shows_tracks={edit @shows_tracks}
      nothing_else_fits={@answer == :nothing_else}
      on.ask={ask()}
      on.submit={submit()}
      on.go_home={on.go_home()}
    />
    <Notebook
      specimen={specimen}
      findings={@findings}
      shown={@bench.pasture}
      on.open={show(value)}
    />
  </div>
  match @judged {
    none => {}
    some((theory, :accepted(discovery))) => <Acceptance
      specimen={specimen}
      theory={theory}
      discovery={discovery}
      on.go_home={on.go_home()}
      on.close={@judged = none}
    />
    some((theory, :rejected(refutation))) => <Rejection
      coat={specimen.coat}
      theory={theory}
      refutation={refutation}
      on.close={@judged = none}
    />
  }
}

// The button is never disabled, since that would drop the keyboard's focus as it's pressed.
view Counter(reading: Reading?, predicted: Reading, has_clover: Bool, is_invited: Bool, on.count) {
  <div id="counter" class="counter">
    <p class="invitation" role="status">
      if is_invited {
        "Another theory fits too. Count this pasture to tell them apart."
      }
    </p>
    <div>
      <p role="status">
        if reading is some(told) {
          "The sheep can reach " <strong>{told.count.with_noun("square", "squares")}</strong>
          if has_clover { ", " <strong>"{told.with_clover} with clover"</strong> }
          "."
          for (square, can_reach) in told.rulings key square {
            " It {if can_reach { "can" } else { "can't" }} reach {board.name_of(square)}."
          }
        } else {
          "How many squares can the sheep reach?"
        }
      </p>
      <p class="prediction">
        "Your theory says " <strong>{predicted.count}</strong>
        if has_clover {
          ", and " <strong>{predicted.with_clover}</strong> " with clover"
        }
        "."
      </p>
    </div>
    <button
      class.primary={reading is none}
      data-tip="Each square counts once, however many ways lead there."
      data-tip-keys={keys.tip_for(:count)}
      on.click={on.count()}
    >
      "Count"
    </button>
  </div>
}
