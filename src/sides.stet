// The two sides of a cupboard, whose interests are opposed.
part proofs/sides

import ./arrangement { Arrangement }
import ./cupboard { Cupboard, elopes_by_regret, has_no_ties }
import ./kitchenware { Pair }

pub type Side = lids | containers
