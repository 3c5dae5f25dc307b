// The four tanks, and the plumbing between them.
import ./meters { Meters }
import ./tank { Tank }

pub type Tanks {
  pub readonly prewash: Tank = Tank(:prewash),
  pub readonly wash: Tank = Tank(:wash),
  pub readonly power_rinse: Tank = Tank(:power_rinse),
  pub readonly final_rinse: Tank = Tank(:final_rinse),
}

pub fn Tanks.new() -> Tanks { Tanks {} }

pub fn Tanks.all(self) -> [Tank; 4] { [@prewash, @wash, @power_rinse, @final_rinse] }

// Runs the tanks for one second.
pub fn Tanks.tick(edit self, edit meters: Meters) {
  @final_rinse.tick(edit meters)
  @power_rinse.tick(edit meters)
  @wash.tick(edit meters)
  @prewash.tick(edit meters)
}
