import icons { Icon }
import ../rules/ribbons { Ribbon }

// A ribbon that hasn't been won is drawn as an outline.
pub view Rosette(ribbon: Ribbon, is_won: Bool) {
  <span
    class="rosette {ribbon.name}"
    class.won={is_won}
    role="img"
    aria-label="{ribbon.title}: {if is_won { "won" } else { "not won" }}"
  >
    <svg class="shape" viewBox="-20 -20 40 50" aria-hidden="true">
      <path d="M -11 8 L -15 27 L -7 24 L -2 29 L 0 14 L 2 29 L 7 24 L 15 27 L 11 8 Z"/>
      <circle r="17"/>
    </svg>
    match ribbon {
      :sharp_eye => <Icon name={icons.eye}/>
      :all_home => <Icon name={icons.house}/>
      :shortest => <Icon name={icons.zap}/>
    }
  </span>
}
