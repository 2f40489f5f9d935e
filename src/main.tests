import ./helpers { play, signed_in }  // so that stet eval has them
