// The page does all its flying in workers, so it can do little once one can't be fetched.

pub var are_lost = false

pub fn lose() { @are_lost = true }
