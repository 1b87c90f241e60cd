// What every screen has above it: a notice, if saved progress has been lost.
import ./progress { Loss }

pub view Layout(children: view()) {
  if words_for(progress.loss) is some(words) {
    <div class="alert warning" role="alert">
      <p>{words}</p>
      <button class="small" on.click={progress.dismiss(progress.loss)}>"Dismiss"</button>
    </div>
  }
  children()
}

fn words_for(loss: Loss) -> Text? {
  if loss.is_total {
    return "Your saved progress couldn't be read, so every breed and stray starts afresh."
  }

  var names = loss.names()
  last = try names.pop()
  if names.is_empty() {
    "Your saved progress with the {last} couldn't be read, so it starts afresh."
  } else {
    "Your saved progress with the {names.join(", the ")} and the {last} couldn't be read, so they start afresh."
  }
}
