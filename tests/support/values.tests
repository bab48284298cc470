// Items, keys and weights that several tests offer.
import json
import ../../proved

pub data Respondent { id: Int, name: Text }

// An item that can't be copied.
pub unique type Voucher { pub number: Int }

// A record whose a is at most its b. b isn't saved, and comes back as 0, so one whose a is above 0
// can't be restored.
pub type Bounds = proved.Bounds

// Returns an empty list inside other lists, so that there are `depth` in all.
pub fn nested(depth: Int) -> json.Tree {
  var tree = json.Tree.list([])
  for _ in 1..depth { tree = :list([tree]) }
  tree
}

// A gap's unit changes near the weights that are very small and very large.
pub table Extreme | weight: F64 {
  smallest        | 5e-324
  subnormal       | 3e-310
  very_small      | 3e-151
  ordinary        | 1.0
  very_large      | 3e150
  largest         | 1.7976931348623157e308
}
