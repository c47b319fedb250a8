// Keys, which are the inventory's asset numbers.

pub type AssetKey = Int where 0 <= it, "must be 0 or more"
