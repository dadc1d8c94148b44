// How much one request may ask for. Other writers wait for a change, so each has to be short.
import ./ids { Tag }

pub const max_batch = 1000

pub type PageSize = Int where 1 <= it <= max_batch
pub type Tags = List<Tag> where 1 <= it.size <= max_batch
