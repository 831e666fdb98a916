// Tells the sample from other gas, such as a purge, by how far a reading is from the target mix.
import ./fill { Share }
import ./stretch { Stretch }

// Whether every reading in `stretch` is within 10% of its component's target, unless that's 0.
pub spec fn is_sample(stretch: Stretch, target: Map<Text, Share>) -> Bool {
  every component in stretch.components {
    target.get(component.name) is some(share)
      and if share != 0 {
        share.units * 90 <= component.lowest.units * 100
          and component.highest.units * 100 <= share.units * 110
      }
  }
}
