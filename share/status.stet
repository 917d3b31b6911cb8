// Where an offer has got to.

pub type Status = waiting | accepted | declined | withdrawn

// A roof has at most one offer that stands, and can't be changed while it does.
pub fn Status.stands(self) -> Bool { self is :waiting | :accepted }
