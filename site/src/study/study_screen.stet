// The first half of the game, in which a breed's rule is worked out.
import widgets/shortcuts { Command, Listener }
import ../progress
import ../rules/board
import ../rules/breed { Breed }
import ../rules/judge { Verdict }
import ../rules/moves
import ../rules/parts { Rule }
import ../rules/pasture { Pasture }
import ../rules/routes { Route }
import ../rules/study { Answer }
import ./editor { Editor }
import ./notebook { Notebook }
import ./theory_card { TheoryCard }
import ./verdict { Acceptance, Rejection }
import ./workbench { Tool, Workbench }

// These keys work while the focus is on the board's side, so it needn't leave the board.
type Shortcut = take_up(Tool) | count | undo

const tool_commands = Tool.all.map(tool => {
  Command { id: Shortcut.take_up(tool), label: tool.label, keys: tool.key }
})

const commands = tool_commands + [
  Command { id: :count, label: "Count", keys: "c" },
  Command { id: :undo, label: "Undo", keys: "u" },
  Command { id: :undo, label: "Undo", keys: "mod+z" },
]

pub view StudyScreen(breed: Breed, on.go_home) {
  live study = progress.study_of(breed)
  var bench = Workbench(@study.notes.last()?.pasture else Pasture.empty())
  var shows_tracks = true
  var listener = Listener()

  // The theory is kept with its verdict, since another tab may change it while that's showing.
  var judged: (Rule, Verdict)? = none

  // The count is a secret until it's asked for.
  live answer = @study.note_on(@bench.pasture).map(at => @study.notes[at].answer(breed.rule))
  live predicted = moves.moves(@study.theory, @bench.pasture)
  live tracks: List<Route> = if @shows_tracks { @predicted } else { [] }

  fn submit() {
    verdict = progress.submit(breed)
    if verdict is :rejected(dispute) { @bench.lay_out(dispute.pasture) }
    @judged = (@study.theory, verdict)
  }

  fn hear(event: KeyEvent) {
    shortcut = @listener.press(event, commands) else return
    match shortcut {
      :take_up(tool) => @bench.tool = tool
      :count => progress.count(breed, @bench.pasture)
      :undo => @bench.undo()
    }
  }

  // On a phone, the notebook is a long way below the board.
  fn open_note(pasture: Pasture) {
    @bench.lay_out(pasture)
    Window.scroll_into_view("bench")
  }

  <section id="bench" class="board-side" aria-label="Lay out a pasture" on.keydown={hear(event)}>
    <Editor bench={edit @bench} coat={breed.coat} answer={@answer} predicted={@tracks}/>
    <Counter
      answer={@answer}
      predicted={@predicted.size}
      on.count={progress.count(breed, @bench.pasture)}
    />
  </section>
  <div class="paper-side">
    <TheoryCard
      breed={breed}
      study={@study}
      shows_tracks={edit @shows_tracks}
      on.submit={submit()}
      on.go_home={on.go_home()}
    />
    <Notebook breed={breed} study={@study} shown={@bench.pasture} on.open={open_note(value)}/>
  </div>
  match @judged {
    none => {}
    some((theory, :accepted)) => <Acceptance
      breed={breed}
      theory={theory}
      on.go_home={on.go_home()}
      on.close={@judged = none}
    />
    some((theory, :rejected(dispute))) => <Rejection
      breed={breed}
      theory={theory}
      dispute={dispute}
      on.close={@judged = none}
    />
  }
}

// The button is never disabled, since that would drop the keyboard's focus as it's pressed.
view Counter(answer: Answer?, predicted: Int, on.count) {
  <div class="counter">
    <div>
      <p role="status">
        if answer is some(told) {
          "The sheep can reach " <strong>{told.count.with_noun("square", "squares")}</strong> "."
          for (square, can_reach) in told.rulings key square {
            " It {if can_reach { "can" } else { "can't" }} reach {board.name_of(square)}."
          }
        } else {
          "How many squares can the sheep reach?"
        }
      </p>
      <p class="prediction">"Your theory says " <strong>{predicted}</strong> "."</p>
    </div>
    <button
      class.primary={answer is none}
      data-tip="Each square counts once, however many ways lead there."
      data-tip-keys="C"
      on.click={on.count()}
    >
      "Count"
    </button>
  </div>
}
