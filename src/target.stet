// Tells the sample from other gas, such as a purge, by how far a reading is from the target mix.
must only panic explicitly

import ./fill { Share }
import ./settling
import ./stretch { Stretch }
import ./trace { Level }

// `share` is the component's target. A target of 0 has no 10% to be within.
pub fn is_on_target(level: Level, share: Share) -> Bool {
  claim result == settling.is_near(level.units, share.units)

  share == 0 or (level - share).abs() * 10 <= share
}

// Whether every reading in `stretch` is within 10% of its component's target, unless that's 0.
pub spec fn is_sample(stretch: Stretch, target: Map<Text, Share>) -> Bool {
  every component in stretch.components {
    target.get(component.name) is some(share)
      and if share != 0 {
        share.units * 90 <= component.lowest.units * 100
          and component.highest.units * 100 <= share.units * 110
      }
  }
}
