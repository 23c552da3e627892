import ./notes { TabletId }

// One of a dig's machines, which can get a message, crash and restart.
pub type Node = registrar | tablet(TabletId)
