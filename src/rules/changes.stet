// Questions about a change that the rules of several subjects ask.
import ../state { Joint }

pub inline fn is_corrected(earlier: Joint, joint: Joint) -> Bool {
  joint.label != earlier.label or joint.features != earlier.features
}
