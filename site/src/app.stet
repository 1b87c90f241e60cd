// Each screen gives its own address, so this file only has to bring them in.
import ./guide/guide

view NotFound() at else {
  <title>"Nothing here"</title>
  <main class="flow narrow">
    <h1>"No sheep here"</h1>
    <p>"This address doesn't lead to any breed."</p>
    <p><a href="/">"Back to the field guide"</a></p>
  </main>
}
