// A gain in grams, colored by whether it beats the standard.
import ../../src/model/ranking { Gain }
import ./words

pub view GainText(gain: Gain) {
  <strong class="gain" class.ahead={gain > 0} class.behind={gain < 0}>{words.gain(gain)}</strong>
}
