// Where a theory is assembled. Its slots are tabs, and the tray below has the parts for one of
// them.
import icons { Icon }
import widgets/tabs
import ../art/glyphs { Glyph }
import ../rules/breed { Region }
import ../rules/parts { Rule }
import ../rules/slots { Change, Part, Place, Slot }
import ../rules/wording

// A slot stays open while its part changes, so the tabs go by where it is.
data Position { is_second_way: Bool, place: Place }

fn position_of(slot: Slot) -> Position {
  Position { is_second_way: slot.is_second_way, place: slot.place }
}

pub view Builder(theory: Rule, region: Region, on.change: Change) {
  var chosen = Position { is_second_way: false, place: :heading }

  live all_slots = slots.slots_of(theory, region)
  live open = @all_slots.first_where(slot => position_of(slot) == @chosen) else @all_slots[0]

  fn fit(part: Part) { on.change(:fit(Slot { ..@open, part })) }

  fn toggle_second_way() {
    is_adding = theory.second is none
    @chosen = Position { is_second_way: is_adding, place: :heading }
    on.change(if is_adding { :add_second_way } else { :remove_second_way })
  }

  <div class="builder" class.two-slots={not region.has_jumps_and_turns()}>
    <tabs.Tabs
      id="slots"
      aria-label="The theory's slots"
      items={@all_slots.map(position_of)}
      selected={position_of(@open)}
      on.select={@chosen = value}
    >
      view label(position) {
        if @all_slots.first_where(slot => position_of(slot) == position) is some(slot) {
          <SlotFace slot={slot}/>
        }
      }
    </tabs.Tabs>
    <tabs.Panel id="slots"><Tray slot={@open} on.choose={fit(value)}/></tabs.Panel>
    if region.has_second_way() {
      <button class="ghost small" on.click={toggle_second_way()}>
        if theory.second is none {
          <Icon name={icons.plus}/> "Add a second way"
        } else {
          <Icon name={icons.minus}/> "Remove the second way"
        }
      </button>
    }
  </div>
}

view SlotFace(slot: Slot) {
  <span class="slot" class.second-way={slot.is_second_way} data-place={slot.place.name}>
    <small>
      if slot.is_second_way and slot.place == :heading {
        "Or sets off"
      } else {
        {wording.title(slot.place)}
      }
    </small>
    <Glyph part={slot.part}/>
    <span>{wording.label(slot.part)}</span>
  </span>
}

view Tray(slot: Slot, on.choose: Part) {
  <div class="tray" role="group" aria-label="Parts">
    for at, part in slot.place.choices() key at {
      <button class="plain" aria-pressed={part == slot.part} on.click={on.choose(part)}>
        <Glyph part={part}/>
        {wording.label(part)}
      </button>
    }
  </div>
  <p class="meaning">{wording.meaning(slot.part)}</p>
}
