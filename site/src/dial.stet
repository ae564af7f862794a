// A tower dial at noon. Its gilt hands are as they were last left, and a red one shows where the
// minute hand would be if the clock had been set right before its recent stretches and left alone.
import ../../share/condition { Condition }
import ../../share/report { Offset }
import ./words

const numerals: [Str] = ["XII", "I", "II", "III", "IIII", "V", "VI", "VII", "VIII", "IX", "X", "XI"]

pub view Dial(condition: Condition) {
  hidden_drift = if condition.verdict is :only_looks_right { some(condition.gain) } else { none }

  <Face shown={condition.dial} hidden_drift={hidden_drift} label={describe(condition)}/>
}

pub view Face(shown: Offset?, hidden_drift: Int?, label: Str) {
  <svg class="dial" viewBox="-50 -50 100 100" role="img" aria-label={label}>
    <circle class="face" r="48"/>
    <circle class="ring" r="31"/>
    for hour, numeral in numerals key hour {
      <text y="-35.5" transform="rotate({hour * 30})">{numeral}</text>
    }
    if hidden_drift is some(gain) {
      <path class="ghost-hand" d="M0 0V-46" transform="rotate({F64(gain) / 10.0})"/>
    }
    if shown is some(offset) {
      <path
        class="hour-hand"
        d="M0 7L-5 -16L0 -27L5 -16Z"
        transform="rotate({F64(offset) / 120.0})"
      />
      <path
        class="minute-hand"
        d="M-2 11L-1.2 -38L0 -44L1.2 -38L2 11Z"
        transform="rotate({F64(offset) / 10.0})"
      />
    }
    <circle class="boss" r="3"/>
  </svg>
}

fn describe(condition: Condition) -> Text {
  offset = condition.dial else return "It isn't known what the dial shows"
  "The dial was last left {words.offset(offset)}"
}
