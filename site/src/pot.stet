// How a pot is shown, wherever it appears.
import icons { Icon }
import ../../share/dish { Heat }
import ../../share/terms { Table }

// It's in its table's color, and `--pot-size` sets its width. Before the draw it has no number.
pub view PotPicture(number: Int? = none, table: Table? = none, is_scratched: Bool = false) {
  <span
    class="pot"
    class.table-a={table == :a}
    class.table-b={table == :b}
    class.scratched={is_scratched}
    aria-hidden="true"
  >
    <svg viewBox="0 0 64 64">
      <path class="steam" d="M22 16c-4-5 4-7 0-12M32 16c-4-5 4-8 0-14M42 16c-4-5 4-7 0-12"/>
      <path class="handles" d="M10 31H6a3.5 3.5 0 0 0 0 7h4M54 31h4a3.5 3.5 0 0 1 0 7h-4"/>
      <path d="M9 24h46v25a12 12 0 0 1-12 12H21A12 12 0 0 1 9 49z"/>
      <rect class="rim" x="6" y="20" width="52" height="6" rx="3"/>
      <text x="32" y="51">
        if number is some(drawn) { "{drawn}" } else { "?" }
      </text>
    </svg>
  </span>
}

// What a taster should know before the first spoonful.
pub view Warnings(heat: Heat, allergens: Str) {
  <span class="warnings">
    <span class="heat">
      for flame in 0..heat.flames key flame { <Icon name={icons.flame}/> }
      {heat.label}
    </span>
    if not allergens.is_blank() { <span class="allergens">"Contains {allergens}"</span> }
  </span>
}
