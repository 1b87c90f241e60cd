// What every screen has above it: a notice if play isn't saved, and one if saved progress has been
// lost.
import ./progress/saved_game { Loss }
import ./progress/store { Unsaved }

pub view Layout(children: view()) {
  if store.unsaved is some(why) { <UnsavedNotice why={why}/> }
  if words_for(store.loss) is some(words) {
    <div class="alert warning" role="alert">
      <p>{words}</p>
      <button class="small" on.click={store.dismiss(store.loss)}>"Dismiss"</button>
    </div>
  }
  children()
}

view UnsavedNotice(why: Unsaved) {
  // It would cover controls if it stayed in the window, so the page is scrolled to it instead.
  task come_into_sight {
    restart on why

    Window.scroll_into_view("unsaved")
  }

  <p id="unsaved" class="alert danger" role="alert">
    match why {
      :no_room => "Your latest play isn't saved, since the browser's storage is full or turned off. Once there's room, your next change saves it all."
      :overtaken => "Your latest play isn't saved, and the saved game has since changed outside this tab. A reload will drop the unsaved play and start saving again."
    }
  </p>
}

fn words_for(loss: Loss) -> Text? {
  if loss.is_total {
    return "Your saved progress couldn't be read, so every breed and stray starts afresh."
  }

  var names = loss.names()
  last = try names.pop()
  if names.is_empty() {
    "Your saved progress with the {last} couldn't be read, so it starts afresh."
  } else {
    "Your saved progress with the {names.join(", the ")} and the {last} couldn't be read, so they start afresh."
  }
}
