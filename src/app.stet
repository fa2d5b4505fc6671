// The state of the interface.

pub data App {}
