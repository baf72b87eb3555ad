// Each new variety has a color of its own, which is the same on every screen.
import ../../src/model/plan { Seed }

// Steps of about the golden angle keep any run of ids far apart on the color wheel.
pub fn hue_of(seed: Seed) -> Int {
  if seed is :variety(id) { (id % 360 * 137 + 220) % 360 } else { 0 }
}

pub view Swatch(seed: Seed) {
  <span class="swatch" class.standard={seed is :standard} style.--hue={hue_of(seed)}></span>
}
