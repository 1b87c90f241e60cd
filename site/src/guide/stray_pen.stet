// The end of the field guide, where there's always another sheep.
import router
import ../art/figures { Portrait }
import ../progress/overview
import ../rules/strays { Number }

pub view StrayPen() {
  fn find_stray() {
    router.push("/sheep/{strays.id_of(1 + Random.below(strays.last_number))}")
  }

  <div class="pen">
    <button on.click={find_stray()}>"Find a stray"</button>
    for number in overview.strays_met() { <StrayLink number={number}/> }
  </div>
}

view StrayLink(number: Number) {
  live looks = strays.name_and_coat(number)

  <a href="/sheep/{strays.id_of(number)}">
    <span class="picture"><Portrait coat={@looks.1}/></span>
    <span>{@looks.0} <small>" No. {number}"</small></span>
  </a>
}
